// These run the real server, where staff give a boutique a second look at a style.
import server/scenarios { TestClient, anonymous, kill, start, wait }
import ./scenes {
  Shop, Street, confirm_exclusive, correct, feed_of, holders, place, post_coat, put_boutique,
  refused_second_look, say, second_look, show_style, standing_of, with_loden, withdraw,
}

const first_wave_served = `[{"boutique":"alba","wave":1},{"boutique":"como","wave":1}]`

test "a second look joins the running wave, and is an ordinary preview until that ends"
    with scenarios {
  with_loden(street => {
    Street { staff, brera, como, loden, .. } = street
    wait(49h)
    expect place(como, loden, `{"one":3}`).status() == 404
    ends = show_style(staff, loden).text_at("wave_ends")

    given = second_look(staff, "como", loden)
    expect given.status() == 200 and given.body == show_style(staff, loden).body
    expect given.int_at("wave") == 2 and given.text_at("wave_ends") == ends
    expect given.json_at("holders") == `["brera","como"]`
    expect given.json_at("served") == first_wave_served
    expect feed_of(como) == [loden] and como.get("/feed").body == brera.get("/feed").body
    expect say(como, loden, "We were away.").status() == 201
    expect place(como, loden, `{"one":3}`).status() == 200
    expect second_look(staff, "como", loden).body == given.body

    wait(48h)
    ended = show_style(staff, loden)
    expect feed_of(como).is_empty()
    expect ended.int_at("wave") == 2 and ended.json_at("wave_ends") == "null"
    expect ended.json_at("served.1") == `{"boutique":"como","wave":1}`
  })
}

test "a second look after the last wave starts another, which outlasts a restart" with scenarios {
  with_loden(street => {
    Street { staff, alba, como, loden, .. } = street
    wait(120h)
    albas = second_look(staff, "alba", loden)
    expect albas.int_at("wave") == 3 and albas.is_time_near("wave_ends", 48h)
    expect albas.json_at("holders") == `["alba"]`
    wait(10h)
    ends = albas.text_at("wave_ends")
    expect second_look(staff, "como", loden).text_at("wave_ends") == ends

    kill()
    start([])
    wait(37h + 59m)
    for buyer in [alba, como] {
      expect feed_of(buyer) == [loden] and buyer.get("/feed").text_at("previews.0.until") == ends
    }

    wait(2m)
    expect feed_of(alba).is_empty() and feed_of(como).is_empty()
    expect second_look(staff, "como", loden).int_at("wave") == 4
  })
}

test "a second look changes nothing during a first, and can't come before one" with scenarios {
  with_loden(street => {
    Street { staff, loden, .. } = street
    before = show_style(staff, loden)
    given = second_look(staff, "como", loden)
    expect given.status() == 200 and given.body == before.body

    put_boutique(staff, "dora", 100_000)
    expect refused_second_look(staff, "dora", loden) == "not_had_yet"
    wait(49h)
    expect holders(staff, loden) == ["brera", "dora"]
  })
}

test "a withdrawn style gets no second look, even if its waves had ended first" with scenarios {
  with_loden(street => {
    Street { staff, como, loden, .. } = street
    wait(49h)
    expect second_look(staff, "como", loden).status() == 200
    withdraw(staff, loden)
    expect feed_of(como).is_empty() and refused_second_look(staff, "como", loden) == "withdrawn"

    coat = post_coat(staff)
    wait(3h)
    expect show_style(staff, coat).json_at("wave_ends") == "null"
    withdraw(staff, coat)
    expect refused_second_look(staff, "como", coat) == "withdrawn"
  })
}

test "a second look changes no order or standing" with scenarios {
  with_loden(street => {
    Street { staff, como, loden, .. } = street
    placed = place(como, loden, `{"one":3}`)
    wait(49h)
    expect correct(staff, loden, `{"name":"Loden","price":45000}`).status() == 200
    expect second_look(staff, "como", loden).status() == 200
    expect como.get("/orders/{loden}").body == placed.body and placed.int_at("total") == 126_000

    replaced = place(como, loden, `{"one":5}`, price: 45_000)
    expect replaced.int_at("revision") == 2 and replaced.int_at("total") == 225_000
    expect ["alba", "como", "brera"].map(id => standing_of(staff, id)) == [(0, 1), (0, 1), (1, 0)]
  })
}

test "a second look needs staff, and a style that still suits the boutique" with scenarios {
  with_loden(street => {
    Street { staff, como, loden, .. } = street
    wait(49h)
    put_boutique(staff, "como", 50_000, Shop { categories: [] })
    expect refused_second_look(staff, "como", loden) == "not_suited"
    expect second_look(staff, "como", "no-such-style").status() == 404
    for unknown in ["dora", "Como", "", "x".repeat(60_000)] {
      expect second_look(staff, unknown, loden).status() == 404
    }

    expect staff.post("/showroom/styles/{loden}/second-look", `{}`).status() == 400
    expect second_look(como, "como", loden).status() == 403
    expect second_look(anonymous(), "como", loden).status() == 401
  })
}

// ## Rivals

test "a second look is refused while a rival has a preview, first or second" with scenarios {
  with_loden(street => {
    Street { staff, loden, .. } = street
    wait(49h)
    expect refused_second_look(staff, "alba", loden) == "rival_has_preview"
    wait(48h)
    expect second_look(staff, "alba", loden).status() == 200
    expect refused_second_look(staff, "brera", loden) == "rival_has_preview"
  })
}

test "an exclusive ends a rival's second look, and bars another" with scenarios {
  with_loden(street => {
    Street { staff, alba, brera, loden, .. } = street
    expect say(alba, loden, "Ours, please.").status() == 201
    wait(97h)
    expect second_look(staff, "brera", loden).status() == 200
    expect confirm_exclusive(staff, "alba", loden).status() == 200
    expect feed_of(brera).is_empty()
      and refused_second_look(staff, "brera", loden) == "rival_has_exclusive"
    wait(49h)
    expect refused_second_look(staff, "brera", loden) == "rival_has_exclusive"
    expect second_look(staff, "alba", loden).json_at("holders") == `["alba"]`
  })
}

test "a second look doesn't go ahead of a rival whose turn is still to come" with scenarios {
  with_loden(street => {
    Street { staff, loden, .. } = street
    wait(49h)
    put_boutique(staff, "dora", 50_020)
    expect refused_second_look(staff, "como", loden) == "rival_is_waiting"
    wait(48h)
    expect holders(staff, loden) == ["dora"]
    wait(48h)
    expect second_look(staff, "como", loden).status() == 200
  })
}

test "whoever came after the last wave is dealt to when a second look's wave ends" with scenarios {
  meters = each(20, 100_000)  // Dora is Alba's rival, or nobody's.
  with_loden(street => {
    Street { staff, loden, .. } = street
    wait(97h)
    put_boutique(staff, "dora", meters)
    expect second_look(staff, "alba", loden).json_at("holders") == `["alba"]`
    wait(49h)
    expect holders(staff, loden) == ["dora"] and show_style(staff, loden).int_at("wave") == 4
    expect standing_of(staff, "dora") == (0, 0)
  })
}

// ## Boutiques that missed every wave

// Brera's category is mistyped as wave 1 ends, so the waves end without it, and is then mended.
fn end_waves_without_brera(staff: TestClient, loden: Str) {
  expect refused_second_look(staff, "brera", loden) == "not_had_yet"
  put_boutique(staff, "brera", 20, Shop { categories: ["coat"] })
  wait(49h)
  expect show_style(staff, loden).json_at("wave_ends") == "null"
  expect refused_second_look(staff, "brera", loden) == "not_suited"
  put_boutique(staff, "brera", 20)
}

test "a second look gives a boutique that missed every wave its first preview" with scenarios {
  with_loden(street => {
    Street { staff, brera, loden, .. } = street
    end_waves_without_brera(staff, loden)
    given = second_look(staff, "brera", loden)
    expect given.status() == 200 and given.json_at("holders") == `["brera"]`
    expect given.int_at("wave") == 2 and given.is_time_near("wave_ends", 48h)
    expect place(brera, loden, `{"one":10}`).status() == 200

    wait(49h)
    ended = show_style(staff, loden)
    expect ended.json_at("served.2") == `{"boutique":"brera","wave":2}`
    expect ended.json_at("wave_ends") == "null" and standing_of(staff, "brera") == (1, 0)
  })
}

test "of two rivals who missed every wave, the one with the better claim goes first"
    with scenarios {
  with_loden(street => {
    Street { staff, loden, .. } = street
    end_waves_without_brera(staff, loden)
    put_boutique(staff, "dora", 40)
    expect refused_second_look(staff, "dora", loden) == "rival_is_waiting"
    expect second_look(staff, "brera", loden).status() == 200
    expect refused_second_look(staff, "dora", loden) == "not_had_yet"
    wait(49h)
    expect holders(staff, loden) == ["dora"] and show_style(staff, loden).int_at("wave") == 3
  })
}

test "a boutique that's added after the waves gets the style, unless it's barred" with scenarios {
  with_loden(street => {
    Street { staff, como, loden, .. } = street
    expect say(como, loden, "Ours, please.").status() == 201
    expect confirm_exclusive(staff, "como", loden).status() == 200
    wait(97h)
    for (id, meters) in [("dora", 50_020), ("elba", 40), ("fano", 60)] {
      put_boutique(staff, id, meters)
    }

    expect refused_second_look(staff, "dora", loden) == "rival_has_exclusive"

    // Elba's claim is as good as Fano's, but no better.
    expect second_look(staff, "fano", loden).json_at("holders") == `["fano"]`
    expect standing_of(staff, "fano") == (0, 0) and standing_of(staff, "elba") == (0, 0)
    withdraw(staff, loden)
    expect refused_second_look(staff, "elba", loden) == "withdrawn"
  })
}

test "a late first preview that's cut short waits for the next wave" with scenarios {
  with_loden(street => {
    Street { staff, loden, .. } = street
    wait(97h)
    put_boutique(staff, "dora", 100_000)
    for id in ["dora", "como"] { expect second_look(staff, id, loden).status() == 200 }
    put_boutique(staff, "dora", 50_020)
    parted = show_style(staff, loden)
    expect parted.int_at("wave") == 3 and parted.json_at("holders") == `["como"]`
    expect parted.json_at("cut_short") == `["dora"]`

    wait(49h)
    expect show_style(staff, loden).int_at("wave") == 4 and holders(staff, loden) == ["dora"]
    wait(48h)
    ended = show_style(staff, loden)
    expect ended.json_at("served.3") == `{"boutique":"dora","wave":4}`
    expect ended.json_at("wave_ends") == "null" and standing_of(staff, "dora") == (0, 0)
  })
}
