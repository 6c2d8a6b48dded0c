// These run the real server on data that older builds wrote.
import server/scenarios { move_clock, start, wait, write_file }
import ./main
import ./scenes {
  admin_settings, correct, first_wave_of, holders, id_of, invite, inviters, is_refused, join,
  join_by_code, log_in, place, refused_second_look, remove, restart_with_admin, second_look,
  standing_of, waits_of,
}

// Starts the server on the `files` that an older build wrote in a scene, `age` after that began.
fn with_older_data(files: [(Str, [u8])], age: Duration, scene: fn()) {
  scenarios.run(main.main, autostart: false, settings: admin_settings("admin"), () => {
    for (name, contents) in files { write_file("data/{name}", contents) }
    move_clock(age)
    start([])
    scene()
  })
}

// ## Before ranks, corrections and orders
// The server wrote these files in a scene, before admins had ranks. Its admins were "admin" and
// then "second". Admin invited sam and tim as staff. Sam joined, invited anna and bea for Alba, and
// posted a coat. Anna joined, and tim and bea still have their codes.
const before_ranks = embed "../test/before_ranks/"
const tims_code = "6b4fa85e7d020f0671de886170acc7f7"
const beas_code = "0386cd92df82a246813d24acf7a982ce"

test "admins in older data are equal, and below a new one" with scenarios {
  with_older_data(before_ranks, age: 1h, () => {
    (admin, second) = (log_in("admin"), log_in("second"))
    expect is_refused(remove(admin, id_of("second")), 403, "outranked")
    expect is_refused(remove(second, id_of("admin")), 403, "outranked")

    restart_with_admin("boss")
    expect is_refused(remove(second, id_of("boss")), 403, "outranked")
    for name in ["admin", "second"] { expect remove(log_in("boss"), id_of(name)).status() == 204 }
  })
}

test "older invitations work while whoever may have sent them stays" with scenarios {
  with_older_data(before_ranks, age: 1h, () => {
    for name in ["deputy", "boss"] { restart_with_admin(name) }
    for name in ["deputy", "anna"] { expect remove(log_in("boss"), id_of(name)).status() == 204 }
    expect join_by_code("tim", tims_code).status() == 204
    expect join_by_code("bea", beas_code).status() == 204
  })
}

test "an older invitation to staff ends with the admin who sent it" with scenarios {
  with_older_data(before_ranks, age: 1h, () => {
    sam = log_in("sam")
    restart_with_admin("boss")
    boss = log_in("boss")
    for_uma = invite(log_in("second"), "/showroom/staff", "uma")
    expect remove(boss, id_of("admin")).status() == 204
    start([])
    expect is_refused(join_by_code("tim", tims_code), 403, "bad_code")

    // Nobody else is put out, and Tim can be invited again.
    expect sam.get("/showroom/conversations").status() == 200
    expect join_by_code("bea", beas_code).status() == 204
    expect join("uma", for_uma).status() == 204
    expect join("tim", invite(boss, "/showroom/staff", "tim")).status() == 204
  })
}

test "older data shows who invited its buyers, but not its staff" with scenarios {
  with_older_data(before_ranks, age: 1h, () => {
    restart_with_admin("boss")
    (boss, sam_id) = (log_in("boss"), id_of("sam"))
    expect remove(boss, id_of("admin")).status() == 204
    for name in ["second", "sam", "tim"] { expect inviters(boss)[name] == (none, false) }
    for name in ["anna", "bea"] { expect inviters(boss)[name] == (some(sam_id), false) }

    expect remove(boss, sam_id).status() == 204
    for name in ["anna", "bea"] { expect inviters(boss)[name] == (some(sam_id), true) }
  })
}

test "a style in older data can be corrected" with scenarios {
  with_older_data(before_ranks, age: 1h, () => {
    sam = log_in("sam")
    coat = sam.get("/showroom/styles").text_at("items.0.id")
    expect correct(sam, coat, `{"name":"Loden","price":1}`).text_at("style.name") == "Loden"
  })
}

test "a style in older data has one size, and can be ordered" with scenarios {
  with_older_data(before_ranks, age: 1h, () => {
    anna = log_in("anna")
    feed = anna.get("/feed")
    expect feed.json_at("previews.0.style.sizes") == `["one"]`
    (coat, price) = (feed.text_at("previews.0.id"), feed.int_at("previews.0.style.price"))
    expect place(anna, coat, `{"one":2}`, price).int_at("total") == 2 * price
  })
}

// ## Before second looks
// The server wrote these files in a scene, before it recorded why a style is over. Alba had three
// coats. The first one's waves ended, the second was withdrawn, and the third has 48 hours to run.
const before_second_looks = embed "../test/before_second_looks/"

test "in older data, a style that's over counts as withdrawn, and one that's running doesn't"
    with scenarios {
  with_older_data(before_second_looks, age: 3h, () => {
    staff = log_in("admin")
    styles = staff.get("/showroom/styles")
    ids = List.filled_by(3, at => styles.text_at("items.{at}.id"))
    (running, withdrawn, ended) = (ids[0], ids[1], ids[2])
    expect holders(staff, running) == ["alba"]

    wait(48h)
    for style in [withdrawn, ended] {
      expect refused_second_look(staff, "alba", style) == "withdrawn"
    }

    expect second_look(staff, "alba", running).int_at("wave") == 2
  })
}

// ## Before categories
// The server wrote these files in a scene, before waits had categories. Alba and Brera both carried
// coats and hats, and one coat had gone first to Alba.
const before_categories = embed "../test/before_categories/"

test "a wait in older data counts in every category, and is cleared in each apart" with scenarios {
  with_older_data(before_categories, age: 1h, () => {
    staff = log_in("admin")
    expect waits_of(staff, "brera") == `{"coats":1,"hats":1}`
      and standing_of(staff, "brera") == (1, 0)
    expect first_wave_of(staff, "hats") == "brera"
    expect waits_of(staff, "brera") == `{"coats":1,"hats":0}`

    start([])
    expect waits_of(staff, "brera") == `{"coats":1,"hats":0}`
    expect first_wave_of(staff, "coats") == "brera"
  })
}
