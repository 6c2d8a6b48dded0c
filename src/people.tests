// These run the real server, where people are invited, join and are removed.
import tasks
import server/scenarios { TestClient, anonymous, checkpoint, start, wait }
import ./scenes {
  add_person, id_of, invite, inviters, is_refused, join, join_by_code, log_in, put_boutique, remove,
  restart_with_admin, try_login, with_admin, with_server,
}

// ## Invitations

test "a buyer joins once by invitation, and is shut out when removed" with scenarios {
  with_server(() => {
    staff = log_in("admin")
    expect invite(staff, "/showroom/boutiques/ann/buyers", "ann").status() == 404
    put_boutique(staff, "ann", 0)
    invitation = invite(staff, "/showroom/boutiques/ann/buyers", "ann")
    expect join("ann", invitation).status() == 204
    expect join("mallory", invitation).status() == 403
    expect invite(staff, "/showroom/boutiques/ann/buyers", "ann").status() == 409

    ann = log_in("ann")
    expect ann.get("/showroom/boutiques").status() == 403
    expect staff.get("/showroom/people").contains(`"name":"ann","boutique":"ann","has_joined":true`)
    expect staff.delete("/showroom/people/{invitation.text_at("id")}").status() == 204
    expect ann.post("/logout", "").status() == 401
  })
}

test "only the admin adds and removes staff, whose invitations end with them" with scenarios {
  with_server(() => {
    admin = log_in("admin")
    for_sam = invite(admin, "/showroom/staff", "sam")
    expect join("sam", for_sam).status() == 204
    (sam, tim) = (log_in("sam"), add_person(admin, "/showroom/staff", "tim"))
    expect invite(sam, "/showroom/staff", "uma").status() == 403

    put_boutique(sam, "ann", 0)
    for_ann = invite(sam, "/showroom/boutiques/ann/buyers", "ann")
    expect tim.delete("/showroom/people/{for_sam.text_at("id")}").status() == 403
    expect admin.delete("/showroom/people/{for_sam.text_at("id")}").status() == 204
    expect join("ann", for_ann).status() == 403
  })
}

test "someone invited as staff, and then as a buyer, is only a buyer" with scenarios {
  with_server(() => {
    admin = log_in("admin")
    put_boutique(admin, "ann", 0)
    mistake = invite(admin, "/showroom/staff", "ann")
    ann = add_person(admin, "/showroom/boutiques/ann/buyers", "ann")
    expect ann.get("/showroom/boutiques").status() == 403
    expect join("ann", mistake).status() == 403
  })
}

test "an invitation lasts seven days, and can then be sent again" with scenarios {
  with_server(() => {
    staff = log_in("admin")
    put_boutique(staff, "alba", 0)
    path = "/showroom/boutiques/alba/buyers"
    (for_ann, for_bea) = (invite(staff, path, "ann"), invite(staff, path, "bea"))
    wait(167h)
    expect join("ann", for_ann).status() == 204
    wait(2h)
    expect is_refused(join("bea", for_bea), 403, "bad_code")
    expect join("bea", invite(staff, path, "bea")).status() == 204
  })
}

test "an invitation for another boutique replaces the first" with scenarios {
  with_server(() => {
    staff = log_in("admin")
    for (id, meters) in [("brera", 20), ("como", 50_000)] { put_boutique(staff, id, meters) }
    first = invite(staff, "/showroom/boutiques/brera/buyers", "bea")
    second = invite(staff, "/showroom/boutiques/como/buyers", "bea")
    expect first.text_at("id") == second.text_at("id")
    expect is_refused(join("bea", first), 403, "bad_code")
    expect join("bea", second).status() == 204

    people = staff.get("/showroom/people")
    expect people.int_at("items.size") == 2 and people.contains(`"name":"bea","boutique":"como"`)
  })
}

test "logging out ends that token alone, even after a restart" with scenarios {
  with_server(() => {
    staff = log_in("admin")
    put_boutique(staff, "alba", 0)
    first = add_person(staff, "/showroom/boutiques/alba/buyers", "ann")
    second = log_in("ann")
    expect first.post("/logout", "").status() == 204
    expect first.get("/feed").status() == 401 and second.get("/feed").status() == 200
    start([])
    expect first.get("/feed").status() == 401 and second.get("/feed").status() == 200
  })
}

// ## Admins and leavers

// Restarts, and says whether the log warns about the admin's name.
fn warns_on_restart(name: Str) -> Bool {
  since = checkpoint()
  restart_with_admin(name)
  since.was_logged("no working admin has the admin's name")
}

test "a new admin removes the old one, who stays out" with scenarios {
  with_server(() => {
    (admin, admin_id) = (log_in("admin"), id_of("admin"))
    for_sam = invite(admin, "/showroom/staff", "sam")
    restart_with_admin("boss")
    (boss, boss_id) = (log_in("boss"), id_of("boss"))
    expect is_refused(remove(admin, boss_id), 403, "outranked")
      and is_refused(remove(boss, boss_id), 403, "outranked")

    expect remove(boss, admin_id).status() == 204
    expect admin.get("/showroom/conversations").status() == 401
    expect try_login("admin").status() == 401
    expect is_refused(join("sam", for_sam), 403, "bad_code")

    for name in ["admin", "ADMIN"] {
      restart_with_admin(name)
      expect try_login(name).status() == 401
    }
  })
}

test "admins rank by when they were first added" with scenarios {
  with_admin("first", () => {
    for name in ["second", "third", "first"] { restart_with_admin(name) }
    (first, second, third) = (log_in("first"), log_in("second"), log_in("third"))
    for name in ["second", "third"] {
      expect is_refused(remove(first, id_of(name)), 403, "outranked")
    }

    expect is_refused(remove(second, id_of("third")), 403, "outranked")

    expect remove(second, id_of("first")).status() == 204
    expect remove(third, id_of("second")).status() == 204
  })
}

test "a restart only warns of a name that belongs to no working admin" with scenarios {
  with_server(() => {
    for name in ["admin", "boss", "admin"] { expect not warns_on_restart(name) }
    boss = log_in("boss")
    expect is_refused(remove(log_in("admin"), id_of("boss")), 403, "outranked")
    expect remove(boss, id_of("admin")).status() == 204

    put_boutique(boss, "alba", 0)
    anna = add_person(boss, "/showroom/boutiques/alba/buyers", "anna")
    for name in ["admin", "anna"] { expect warns_on_restart(name) }
    expect inviters(boss).keys() == ["boss", "anna"]
    expect anna.get("/showroom/people").status() == 403
  })
}

test "nor does it warn of an admin's name in any form that they can log in with" with scenarios {
  (first, again) = each(
    ("admin", "ADMIN"),
    ("admin", "admin "),
    ("ann@example.com", "ann@example.com"),
    ("zoe\u{301}", "zoe\u{301}"),
  )

  with_admin(first, () => { expect not warns_on_restart(again) })
}

test "the list of people shows whom a leaver invited, and they stay until removed" with scenarios {
  with_server(() => {
    admin = log_in("admin")
    for (id, meters) in [("alba", 0), ("brera", 20)] { put_boutique(admin, id, meters) }
    sam = add_person(admin, "/showroom/staff", "sam")
    anna = add_person(sam, "/showroom/boutiques/alba/buyers", "anna")
    _ = invite(admin, "/showroom/boutiques/brera/buyers", "bea")
    (admin_id, sam_id) = (id_of("admin"), id_of("sam"))
    var expected = Map<Text, (Text?, Bool)>()
    expected["admin"] = (none, false)
    expected["sam"] = (admin_id, false)
    expected["anna"] = (sam_id, false)
    expected["bea"] = (admin_id, false)
    expect inviters(admin) == expected

    expect remove(admin, sam_id).status() == 204
    _ = expected.swap_remove("sam")
    expected["anna"] = (sam_id, true)
    expect inviters(admin) == expected
    start([])
    expect inviters(admin) == expected

    // A buyer isn't told who invited them.
    expect anna.get("/showroom/people").status() == 403
    for reply in [try_login("anna"), anna.get("/feed")] {
      expect reply.status() == 200 and not reply.contains(sam_id) and not reply.contains("inviter")
    }

    expect remove(admin, id_of("anna")).status() == 204
    expect anna.get("/feed").status() == 401
  })
}

test "an admin who invites and joins while being removed keeps no hidden way in" with scenarios {
  with_server(() => {
    (admin, admin_id) = (log_in("admin"), id_of("admin"))
    for_sam = invite(admin, "/showroom/staff", "sam")
    restart_with_admin("boss")
    boss = log_in("boss")
    (removal, (for_tim, joining)) = simulate(
      only: [],
      () => tasks.all(
        () => remove(boss, admin_id),
        () => tasks.all(() => invite(admin, "/showroom/staff", "tim"), () => join("sam", for_sam)),
      ),
    )

    expect removal.status() == 204
    if for_tim.status() == 201 {
      expect is_refused(join("tim", for_tim), 403, "bad_code")
    } else {
      expect for_tim.status() == 401 and not inviters(boss).has("tim")
    }

    expect joining.status() == 204 or is_refused(joining, 403, "bad_code")
    expect try_login("sam").status() == if joining.status() == 204 { 200 } else { 401 }
    expect inviters(boss)["sam"] == (some(admin_id), true)
  })
}

// ## A slow model
// It's written from README.md's words, and knows nothing of roles' numbers.

type AdminName = first | second | third
type InviteeName = sam | tim | uma
type Job = buyer | staff | admin

// A `Pick` chooses among the accounts so far, including those that have been removed.
type Pick = Int where 0 <= it <= 5

type Step =
  | restart(AdminName)
  | restart_as(Pick)
  | invite(by: Pick, InviteeName, as_staff: Bool, joins_at_once: Bool)
  | join(Pick)
  | remove(by: Pick, Pick)

type Steps = List<Step> where it.size <= 16

data Account {
  id: Text,
  name: Text,
  job: Job,
  client: TestClient,
  sender: Int? = none,  // of their latest invitation
  code: Text? = none,   // until they've joined
  is_removed: Bool = false,
}

fn Account.is_in(self) -> Bool { @code is none and not @is_removed }

// The accounts are in the order that they were added.
data Model { accounts: List<Account> = [] }

fn Model.add_admin(edit self, name: Str) {
  @accounts.push(Account { id: id_of(name), name, job: :admin, client: log_in(name) })
}

fn Model.has_lost_sender(self, account: Account) -> Bool {
  account.sender is some(sender) and @accounts[sender].is_removed
}

fn Model.outranks(self, a: Int, b: Int) -> Bool {
  match (@accounts[a].job, @accounts[b].job) {
    (:admin, :admin) => a > b
    (:admin, _) | (:staff, :buyer) => true
    else => false
  }
}

fn Model.restart(edit self, name: Str) {
  known = @accounts.filter(account => account.name == name)
  is_working_admin = known.any(account => account.job is :admin and account.is_in())
  expect warns_on_restart(name) == not (known.is_empty() or is_working_admin)
  if known.is_empty() { @add_admin(name) }
}

fn Model.invite(edit self, by: Int, name: Str, job: Job, joins_at_once: Bool) {
  sender = copy @accounts[by]
  known = @accounts.find_where(account => account.name == name and not account.is_removed)
  expected = if not sender.is_in() {
    401
  } else if sender.job is :buyer or sender.job == job {
    403
  } else if known is some(at) and @accounts[at].is_in() {
    409
  } else if known is some(at) and not @outranks(by, at) {
    403
  } else {
    201
  }

  path = if job is :staff { "/showroom/staff" } else { "/showroom/boutiques/alba/buyers" }
  reply = invite(sender.client, path, name)
  expect reply.status() == expected
  if expected != 201 { return }

  (id, code) = (reply.text_at("id"), reply.text_at("code"))
  invited = Account { id, name, job, client: anonymous(), sender: by, code }
  if known is some(at) { @accounts[at] = invited } else { @accounts.push(invited) }
  if joins_at_once { @join(known else @accounts.size - 1) }
}

fn Model.join(edit self, at: Int) {
  account = copy @accounts[at]
  reply = join_by_code(account.name, account.code else return)
  if account.is_removed or @has_lost_sender(account) {
    expect is_refused(reply, 403, "bad_code")
  } else {
    expect reply.status() == 204
    @accounts[at] = Account { ..account, code: none, client: log_in(account.name) }
  }
}

fn Model.remove(edit self, by: Int, leaver: Int) {
  expected = if not @accounts[by].is_in() {
    401
  } else if @accounts[by].job is :buyer {
    403
  } else if @accounts[leaver].is_removed {
    404
  } else if @outranks(by, leaver) {
    204
  } else {
    403
  }

  expect remove(@accounts[by].client, @accounts[leaver].id).status() == expected
  if expected != 204 { return }
  @accounts[leaver].is_removed = true
  expect try_login(@accounts[leaver].name).status() == 401
  for at in 0..@accounts.size {
    if at == leaver or @accounts[at].sender == some(leaver) { @join(at) }
  }
}

fn Model.take_step(edit self, step: Step) {
  count = @accounts.size
  match step {
    :restart(name) => @restart(name.name)
    :restart_as(at) => {
      account = copy @accounts[at % count]
      if not account.is_removed { @restart(account.name) }
    }
    :invite(by, name, as_staff, joins_at_once) =>
      @invite(by % count, name.name, if as_staff { :staff } else { :buyer }, joins_at_once)
    :join(at) => @join(at % count)
    :remove(by, leaver) => @remove(by % count, leaver % count)
  }
}

fn Model.expect_same(self) {
  latest_admin = @accounts.last_where(account => account.job is :admin) else panic("none was added")
  remaining = @accounts.filter(account => not account.is_removed)
  expect inviters(latest_admin.client) == Map.of(remaining, account => {
    (account.name, (account.sender.map(at => @accounts[at].id), @has_lost_sender(account)))
  })

  for account in @accounts {
    path = if account.job is :buyer { "/conversations" } else { "/showroom/conversations" }
    expect account.client.get(path).status() == if account.is_in() { 200 } else { 401 }
  }
}

test "whatever came before, the latest admin can shut out everyone else" (steps: Steps)
    with scenarios {
  set_time_limit(5m)
  with_server(() => {
    var model = Model {}
    model.add_admin("admin")
    put_boutique(model.accounts[0].client, "alba", 0)
    for step in steps {
      model.take_step(step)
      model.expect_same()
    }

    model.restart("boss")
    model.restart("admin")
    boss = model.accounts.size - 1
    for leaver in 0..=boss {
      model.remove(boss, leaver)
      model.expect_same()
    }
  })
}
