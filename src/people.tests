// These run the real server, where people are invited, join and are removed.
import json
import tasks
import server/scenarios { Reply, TestClient, anonymous, checkpoint, move_clock, start, write_file }
import ./scenes {
  add_person, correct, invite, is_refused, join, join_by_code, log_in, place, put_boutique,
  restart_with_admin, try_login, with_admin, with_older_data, with_server,
}

// Restarts, and says whether the log warns about the admin's name.
fn warns_on_restart(name: Str) -> Bool {
  since = checkpoint()
  restart_with_admin(name)
  since.was_logged("no working admin has the admin's name")
}

fn id_of(name: Str) -> Text { try_login(name).text_at("id") }

fn remove(caller: TestClient, id: Str) -> Reply { caller.delete("/showroom/people/{id}") }

test "a new admin removes the old one, who stays out" with scenarios {
  with_server(() => {
    (admin, admin_id) = (log_in("admin"), id_of("admin"))
    for_sam = invite(admin, "/showroom/staff", "sam")
    restart_with_admin("boss")
    (boss, boss_id) = (log_in("boss"), id_of("boss"))
    expect is_refused(remove(admin, boss_id), 403, "outranked")
      and is_refused(remove(boss, boss_id), 403, "outranked")

    expect remove(boss, admin_id).status() == 204
    expect admin.get("/showroom/conversations").status() == 401
    expect try_login("admin").status() == 401
    expect is_refused(join("sam", for_sam), 403, "bad_code")

    for name in ["admin", "ADMIN"] {
      restart_with_admin(name)
      expect try_login(name).status() == 401
    }
  })
}

test "admins rank by when they were first added" with scenarios {
  with_admin("first", () => {
    for name in ["second", "third", "first"] { restart_with_admin(name) }
    (first, second, third) = (log_in("first"), log_in("second"), log_in("third"))
    for name in ["second", "third"] {
      expect is_refused(remove(first, id_of(name)), 403, "outranked")
    }

    expect is_refused(remove(second, id_of("third")), 403, "outranked")

    expect remove(second, id_of("first")).status() == 204
    expect remove(third, id_of("second")).status() == 204
  })
}

test "a restart only warns of a name that belongs to no working admin" with scenarios {
  with_server(() => {
    for name in ["admin", "boss", "admin"] { expect not warns_on_restart(name) }
    boss = log_in("boss")
    expect is_refused(remove(log_in("admin"), id_of("boss")), 403, "outranked")
    expect remove(boss, id_of("admin")).status() == 204

    put_boutique(boss, "alba", 0)
    anna = add_person(boss, "/showroom/boutiques/alba/buyers", "anna")
    for name in ["admin", "anna"] { expect warns_on_restart(name) }
    expect inviters(boss).keys() == ["boss", "anna"]
    expect anna.get("/showroom/people").status() == 403
  })
}

test "nor does it warn of an admin's name in any form that they can log in with" with scenarios {
  (first, again) = each(
    ("admin", "ADMIN"),
    ("admin", "admin "),
    ("ann@example.com", "ann@example.com"),
    ("zoe\u{301}", "zoe\u{301}"),
  )

  with_admin(first, () => { expect not warns_on_restart(again) })
}

// Each name in the list of people, with its `invited_by` and `inviter_removed`.
fn inviters(staff: TestClient) -> Map<Text, (Text?, Bool)> {
  page = staff.get("/showroom/people")
  Map.of_pairs(List.filled_by(page.int_at("items.size"), i => {
    invited_by = json.decode<Text?>(page.json_at("items.{i}.invited_by"))
    inviter_removed = json.decode<Bool>(page.json_at("items.{i}.inviter_removed"))
    (page.text_at("items.{i}.name"), (invited_by, inviter_removed))
  }))
}

test "the list of people shows whom a leaver invited, and they stay until removed" with scenarios {
  with_server(() => {
    admin = log_in("admin")
    for (id, meters) in [("alba", 0), ("brera", 20)] { put_boutique(admin, id, meters) }
    sam = add_person(admin, "/showroom/staff", "sam")
    anna = add_person(sam, "/showroom/boutiques/alba/buyers", "anna")
    _ = invite(admin, "/showroom/boutiques/brera/buyers", "bea")
    (admin_id, sam_id) = (id_of("admin"), id_of("sam"))
    var expected = Map<Text, (Text?, Bool)>()
    expected["admin"] = (none, false)
    expected["sam"] = (admin_id, false)
    expected["anna"] = (sam_id, false)
    expected["bea"] = (admin_id, false)
    expect inviters(admin) == expected

    expect remove(admin, sam_id).status() == 204
    _ = expected.swap_remove("sam")
    expected["anna"] = (sam_id, true)
    expect inviters(admin) == expected
    start([])
    expect inviters(admin) == expected

    // A buyer isn't told who invited them.
    expect anna.get("/showroom/people").status() == 403
    for reply in [try_login("anna"), anna.get("/feed")] {
      expect reply.status() == 200 and not reply.contains(sam_id) and not reply.contains("inviter")
    }

    expect remove(admin, id_of("anna")).status() == 204
    expect anna.get("/feed").status() == 401
  })
}

test "an admin who invites and joins while being removed keeps no hidden way in" with scenarios {
  with_server(() => {
    (admin, admin_id) = (log_in("admin"), id_of("admin"))
    for_sam = invite(admin, "/showroom/staff", "sam")
    restart_with_admin("boss")
    boss = log_in("boss")
    (removal, (for_tim, joining)) = simulate(
      only: [],
      () => tasks.all(
        () => remove(boss, admin_id),
        () => tasks.all(() => invite(admin, "/showroom/staff", "tim"), () => join("sam", for_sam)),
      ),
    )

    expect removal.status() == 204
    if for_tim.status() == 201 {
      expect is_refused(join("tim", for_tim), 403, "bad_code")
    } else {
      expect for_tim.status() == 401 and not inviters(boss).has("tim")
    }

    expect joining.status() == 204 or is_refused(joining, 403, "bad_code")
    expect try_login("sam").status() == if joining.status() == 204 { 200 } else { 401 }
    expect inviters(boss)["sam"] == (some(admin_id), true)
  })
}

// ## Older data
// The server wrote these files in a scene, before admins had ranks. Its admins were "admin" and
// then "second". Admin invited sam and tim as staff. Sam joined, invited anna and bea for Alba, and
// posted a coat. Anna joined, and tim and bea still have their codes.
const older_files = embed "../test/before_ranks/"
const tims_code = "6b4fa85e7d020f0671de886170acc7f7"
const beas_code = "0386cd92df82a246813d24acf7a982ce"

test "admins in older data are equal, and below a new one" with scenarios {
  with_older_data(older_files, age: 1h, () => {
    (admin, second) = (log_in("admin"), log_in("second"))
    expect is_refused(remove(admin, id_of("second")), 403, "outranked")
    expect is_refused(remove(second, id_of("admin")), 403, "outranked")

    restart_with_admin("boss")
    expect is_refused(remove(second, id_of("boss")), 403, "outranked")
    for name in ["admin", "second"] { expect remove(log_in("boss"), id_of(name)).status() == 204 }
  })
}

test "older invitations work while whoever may have sent them stays" with scenarios {
  with_older_data(older_files, age: 1h, () => {
    for name in ["deputy", "boss"] { restart_with_admin(name) }
    for name in ["deputy", "anna"] { expect remove(log_in("boss"), id_of(name)).status() == 204 }
    expect join_by_code("tim", tims_code).status() == 204
    expect join_by_code("bea", beas_code).status() == 204
  })
}

test "an older invitation to staff ends with the admin who sent it" with scenarios {
  with_older_data(older_files, age: 1h, () => {
    sam = log_in("sam")
    restart_with_admin("boss")
    boss = log_in("boss")
    for_uma = invite(log_in("second"), "/showroom/staff", "uma")
    expect remove(boss, id_of("admin")).status() == 204
    start([])
    expect is_refused(join_by_code("tim", tims_code), 403, "bad_code")

    // Nobody else is put out, and Tim can be invited again.
    expect sam.get("/showroom/conversations").status() == 200
    expect join_by_code("bea", beas_code).status() == 204
    expect join("uma", for_uma).status() == 204
    expect join("tim", invite(boss, "/showroom/staff", "tim")).status() == 204
  })
}

test "older data shows who invited its buyers, but not its staff" with scenarios {
  with_older_data(older_files, age: 1h, () => {
    restart_with_admin("boss")
    (boss, sam_id) = (log_in("boss"), id_of("sam"))
    expect remove(boss, id_of("admin")).status() == 204
    for name in ["second", "sam", "tim"] { expect inviters(boss)[name] == (none, false) }
    for name in ["anna", "bea"] { expect inviters(boss)[name] == (some(sam_id), false) }

    expect remove(boss, sam_id).status() == 204
    for name in ["anna", "bea"] { expect inviters(boss)[name] == (some(sam_id), true) }
  })
}

test "a style in older data can be corrected" with scenarios {
  with_older_data(older_files, age: 1h, () => {
    sam = log_in("sam")
    coat = sam.get("/showroom/styles").text_at("items.0.id")
    expect correct(sam, coat, `{"name":"Loden","price":1}`).text_at("style.name") == "Loden"
  })
}

test "a style in older data has one size, and can be ordered" with scenarios {
  with_older_data(older_files, age: 1h, () => {
    anna = log_in("anna")
    feed = anna.get("/feed")
    expect feed.json_at("previews.0.style.sizes") == `["one"]`
    (coat, price) = (feed.text_at("previews.0.id"), feed.int_at("previews.0.style.price"))
    expect place(anna, coat, `{"one":2}`, price).int_at("total") == 2 * price
  })
}

// ## A slow model
// It's written from README.md's words, and knows nothing of roles' numbers.

type AdminName = first | second | third
type InviteeName = sam | tim | uma
type Job = buyer | staff | admin

// A `Pick` chooses among the accounts so far, including those that have been removed.
type Pick = Int where 0 <= it <= 5

type Step =
  | restart(AdminName)
  | restart_as(Pick)
  | invite(by: Pick, InviteeName, as_staff: Bool, joins_at_once: Bool)
  | join(Pick)
  | remove(by: Pick, Pick)

type Steps = List<Step> where it.size <= 16

data Account {
  id: Text,
  name: Text,
  job: Job,
  client: TestClient,
  sender: Int? = none,  // of their latest invitation
  code: Text? = none,   // until they've joined
  is_removed: Bool = false,
}

fn Account.is_in(self) -> Bool { @code is none and not @is_removed }

// The accounts are in the order that they were added.
data Model { accounts: List<Account> = [] }

fn Model.add_admin(edit self, name: Str) {
  @accounts.push(Account { id: id_of(name), name, job: :admin, client: log_in(name) })
}

fn Model.has_lost_sender(self, account: Account) -> Bool {
  account.sender is some(sender) and @accounts[sender].is_removed
}

fn Model.outranks(self, a: Int, b: Int) -> Bool {
  match (@accounts[a].job, @accounts[b].job) {
    (:admin, :admin) => a > b
    (:admin, _) | (:staff, :buyer) => true
    else => false
  }
}

fn Model.restart(edit self, name: Str) {
  known = @accounts.filter(account => account.name == name)
  is_working_admin = known.any(account => account.job is :admin and account.is_in())
  expect warns_on_restart(name) == not (known.is_empty() or is_working_admin)
  if known.is_empty() { @add_admin(name) }
}

fn Model.invite(edit self, by: Int, name: Str, job: Job, joins_at_once: Bool) {
  sender = copy @accounts[by]
  known = @accounts.find_where(account => account.name == name and not account.is_removed)
  expected = if not sender.is_in() {
    401
  } else if sender.job is :buyer or sender.job == job {
    403
  } else if known is some(at) and @accounts[at].is_in() {
    409
  } else if known is some(at) and not @outranks(by, at) {
    403
  } else {
    201
  }

  path = if job is :staff { "/showroom/staff" } else { "/showroom/boutiques/alba/buyers" }
  reply = invite(sender.client, path, name)
  expect reply.status() == expected
  if expected != 201 { return }

  (id, code) = (reply.text_at("id"), reply.text_at("code"))
  invited = Account { id, name, job, client: anonymous(), sender: by, code }
  if known is some(at) { @accounts[at] = invited } else { @accounts.push(invited) }
  if joins_at_once { @join(known else @accounts.size - 1) }
}

fn Model.join(edit self, at: Int) {
  account = copy @accounts[at]
  reply = join_by_code(account.name, account.code else return)
  if account.is_removed or @has_lost_sender(account) {
    expect is_refused(reply, 403, "bad_code")
  } else {
    expect reply.status() == 204
    @accounts[at] = Account { ..account, code: none, client: log_in(account.name) }
  }
}

fn Model.remove(edit self, by: Int, leaver: Int) {
  expected = if not @accounts[by].is_in() {
    401
  } else if @accounts[by].job is :buyer {
    403
  } else if @accounts[leaver].is_removed {
    404
  } else if @outranks(by, leaver) {
    204
  } else {
    403
  }

  expect remove(@accounts[by].client, @accounts[leaver].id).status() == expected
  if expected != 204 { return }
  @accounts[leaver].is_removed = true
  expect try_login(@accounts[leaver].name).status() == 401
  for at in 0..@accounts.size {
    if at == leaver or @accounts[at].sender == some(leaver) { @join(at) }
  }
}

fn Model.take_step(edit self, step: Step) {
  count = @accounts.size
  match step {
    :restart(name) => @restart(name.name)
    :restart_as(at) => {
      account = copy @accounts[at % count]
      if not account.is_removed { @restart(account.name) }
    }
    :invite(by, name, as_staff, joins_at_once) =>
      @invite(by % count, name.name, if as_staff { :staff } else { :buyer }, joins_at_once)
    :join(at) => @join(at % count)
    :remove(by, leaver) => @remove(by % count, leaver % count)
  }
}

fn Model.expect_same(self) {
  latest_admin = @accounts.last_where(account => account.job is :admin) else panic("none was added")
  remaining = @accounts.filter(account => not account.is_removed)
  expect inviters(latest_admin.client) == Map.of(remaining, account => {
    (account.name, (account.sender.map(at => @accounts[at].id), @has_lost_sender(account)))
  })

  for account in @accounts {
    path = if account.job is :buyer { "/conversations" } else { "/showroom/conversations" }
    expect account.client.get(path).status() == if account.is_in() { 200 } else { 401 }
  }
}

test "whatever came before, the latest admin can shut out everyone else" (steps: Steps)
    with scenarios {
  set_time_limit(5m)
  with_server(() => {
    var model = Model {}
    model.add_admin("admin")
    put_boutique(model.accounts[0].client, "alba", 0)
    for step in steps {
      model.take_step(step)
      model.expect_same()
    }

    model.restart("boss")
    model.restart("admin")
    boss = model.accounts.size - 1
    for leaver in 0..=boss {
      model.remove(boss, leaver)
      model.expect_same()
    }
  })
}
