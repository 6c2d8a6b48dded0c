// These run the real server, where buyers place orders and staff decide on them.
import json
import tasks
import server/scenarios { Reply, TestClient, kill, move_clock, start, wait }
import ./scenes {
  Street, add_person, answer, cancel, confirm_exclusive, confirm_order, correct, decline, feed_of,
  is_refused, log_in, open_boutique, place, post_coat, say, set_run, totals, with_loden,
  with_server,
}

// Here each of Loden's waves lasts an hour.
fn with_sized_loden(scene: fn(Street)) {
  with_loden(preview_hours: 1, sizes: ["38", "40", "42"], scene)
}

// An order's status, revision and total.
fn summary(reply: Reply) -> (Text, Int, Int) {
  expect reply.status() == 200
  (reply.text_at("status"), reply.int_at("revision"), reply.int_at("total"))
}

// One field of each order in a list, which is read a page at a time.
fn listed(caller: TestClient, path: Str, field: Str, filter: Str = "") -> List<Text> {
  var found = List<Text>(), from = ""
  loop {
    page = caller.get("{path}?limit=2&from={from}&{filter}")
    for i in 0..page.int_at("items.size") { found.push(page.text_at("items.{i}.{field}")) }
    if page.json_at("next") == "null" { return found }
    from = page.text_at("next")
  }
}

// ## Buyers

test "a boutique's buyers share one order, which shows the style as their feed did" with scenarios {
  with_sized_loden(street => {
    Street { staff, alba, como, loden, .. } = street
    al = add_person(staff, "/showroom/boutiques/alba/buyers", "al")
    expect summary(place(alba, loden, `{"38":4,"40":6}`)) == ("requested", 1, 420_000)
    wait(10m)
    placed = place(al, loden, `{"42":2}`)
    expect placed.is_time_near("placed_at", 0s)
    expect placed.body
      == json.object()
        .put("boutique", "alba")
        .put("style", loden)
        .put("details", json.decode<json.RawJson>(alba.get("/feed").json_at("previews.0.style")))
        .put("placed_at", placed.text_at("placed_at"))
        .put("revision", 2)
        .put("status", "requested")
        .put("quantities", json.decode<json.RawJson>(`{"42":2}`))
        .put("confirmed_quantities", json.decode<json.RawJson>("null"))
        .put("total", 84_000)
        .finish()

    expect alba.get("/orders/{loden}").body == placed.body
    expect alba.get("/orders").json_at("items") == "[{placed.body}]"
    expect como.get("/orders/{loden}").status() == 404 and cancel(como, loden).status() == 404
    expect staff.get("/orders").status() == 403 and place(staff, loden, `{"38":1}`).status() == 403
  })
}

test "without a preview, any order gets an unknown style's 404" with scenarios {
  with_sized_loden(street => {
    Street { brera, loden, .. } = street
    unknown = place(brera, "unknown", `{"38":1}`)
    expect unknown.status() == 404
    for size in ["38", "44", "", "x".repeat(21)] {
      for price in [42_000, 1, Int.max_value()] {
        refusal = place(brera, loden, json.object().put(size, 2).finish(), price)
        expect refusal.status() == 404 and refusal.body == unknown.body
      }
    }
  })
}

test "an order needs 1 to 10,000 units of each of some of the style's sizes" with scenarios {
  with_sized_loden(street => {
    Street { alba, loden, .. } = street
    for quantities in [
      `{}`,
      `{"44":1}`,
      `{"38":0}`,
      `{"38":10001}`,
      `{"38":1,"44":1}`,
      `{"38 ":1}`,
      `{"38":-1}`,
      `{"38":1.5}`,
      `{"38":1,"38":2}`,
      "null",
    ] {
      expect place(alba, loden, quantities).status() == 400
    }

    expect alba.put("/orders/{loden}", `{"quantities":{"38":1}}`).status() == 400
    expect alba.get("/orders/{loden}").status() == 404
    expect place(alba, loden, `{"38":10000,"40":1}`).int_at("total") == 10_001 * 42_000
  })
}

test "an order's total may be anything up to 1,000,000,000,000" with scenarios {
  with_sized_loden(street => {
    Street { staff, alba, loden, .. } = street
    for (price, units, status) in [
      (0, 10_000, 200),
      (100_000_000, 10_000, 200),
      (1_000_000_000_001, 1, 400),
      (500_000_000_001, 2, 400),
      (Int.max_value(), 10_000, 400),
    ] {
      _ = correct(staff, loden, json.object().put("name", "Loden").put("price", price).finish())
      expect place(alba, loden, json.object().put("38", units).finish(), price).status() == status
    }

    expect summary(alba.get("/orders/{loden}")) == ("requested", 2, 1_000_000_000_000)
  })
}

test "an order can be placed again during the preview, and cancelled after it" with scenarios {
  with_sized_loden(street => {
    Street { alba, loden, .. } = street
    expect place(alba, loden, `{"38":1}`).status() == 200
    expect summary(cancel(alba, loden)) == ("cancelled", 1, 42_000)
    expect is_refused(cancel(alba, loden), 409, "wrong_status")
    expect summary(place(alba, loden, `{"38":2}`)) == ("requested", 2, 84_000)

    wait(61m)
    expect place(alba, loden, `{"38":3}`).status() == 404
    expect summary(cancel(alba, loden)) == ("cancelled", 2, 84_000)
  })
}

test "a buyer's list begins with the latest placing, even if the clock is set back" with scenarios {
  with_sized_loden(street => {
    Street { staff, alba, como, .. } = street
    _ = open_boutique(staff, "como2", 90_000)
    coats = List.filled_by(4, _ => post_coat(staff))
    expect place(log_in("como2"), coats[0], `{"one":1}`).status() == 200
    for at in [0, 1, 2, 3, 1] {
      expect place(como, coats[at], `{"one":1}`).status() == 200
      move_clock(-5m)
    }

    expect cancel(como, coats[0]).status() == 200
    expect listed(como, "/orders", "style") == [coats[1], coats[3], coats[2], coats[0]]
    expect listed(alba, "/orders", "style").is_empty()
  })
}

// ## Staff

test "staff confirm the revision that they saw, and the buyer can then only read it"
    with scenarios {
  with_sized_loden(street => {
    Street { staff, alba, loden, .. } = street
    expect summary(place(alba, loden, `{"38":4,"40":6}`)) == ("requested", 1, 420_000)
    expect summary(place(alba, loden, `{"40":6,"42":2}`)) == ("requested", 2, 336_000)
    expect is_refused(confirm_order(staff, "alba", loden, revision: 1), 409, "order_changed")
    confirmed = confirm_order(staff, "alba", loden, revision: 2)
    expect summary(confirmed) == ("confirmed", 2, 336_000)
    expect confirmed.json_at("confirmed_quantities") == `{"40":6,"42":2}`

    for refusal in [
      place(alba, loden, `{"38":1}`),
      place(alba, loden, `{"38":1}`, price: 1),
      cancel(alba, loden),
      confirm_order(staff, "alba", loden, revision: 2),
    ] {
      expect is_refused(refusal, 409, "wrong_status")
    }

    expect is_refused(confirm_order(staff, "alba", loden, revision: 1), 409, "order_changed")

    wait(61m)
    kill()
    start([])
    shown = alba.get("/orders/{loden}")
    expect shown.body == confirmed.body and shown.text_at("details.name") == "Loden"
    expect shown.int_at("details.price") == 42_000
    expect shown.json_at("details.sizes") == `["38","40","42"]`
  })
}

test "staff may confirm any part of what was asked, and then decline it" with scenarios {
  with_sized_loden(street => {
    Street { staff, como, loden, .. } = street
    expect place(como, loden, `{"40":5,"42":15}`).status() == 200
    for part in [`{}`, `{"38":1}`, `{"44":1}`, `{"40":0}`, `{"40":6}`, `{"40":5,"42":16}`] {
      expect confirm_order(staff, "como", loden, part: part).status() == 400
    }

    expect is_refused(confirm_order(staff, "como", loden, 2, `{"38":1}`), 409, "order_changed")
    expect summary(confirm_order(staff, "como", loden, part: `{"40":5}`))
      == ("confirmed", 1, 210_000)

    expect is_refused(decline(staff, "como", loden, revision: 0), 409, "order_changed")
    expect summary(decline(staff, "como", loden, status: "confirmed")) == ("declined", 1, 840_000)
    for refusal in [
      decline(staff, "como", loden),
      decline(staff, "como", loden, status: "confirmed"),
      confirm_order(staff, "como", loden),
      cancel(como, loden),
    ] {
      expect is_refused(refusal, 409, "wrong_status")
    }

    expect summary(place(como, loden, `{"38":1}`)) == ("requested", 2, 42_000)
  })
}

test "staff can't decide on an order that's missing or cancelled, or without its revision"
    with scenarios {
  with_sized_loden(street => {
    Street { staff, alba, loden, .. } = street
    expect place(alba, loden, `{"38":1}`).status() == 200 and cancel(alba, loden).status() == 200
    for action in ["confirm", "decline"] {
      for order in ["como/{loden}", "nobody/{loden}", "alba/unknown"] {
        expect staff.post("/showroom/orders/{order}/{action}", `{"revision":1}`).status() == 404
      }

      path = "/showroom/orders/alba/{loden}/{action}"
      expect staff.post(path, `{}`).status() == 400
      expect is_refused(staff.post(path, `{"revision":2}`), 409, "order_changed")
      expect is_refused(staff.post(path, `{"revision":1}`), 409, "wrong_status")
    }
  })
}

test "a decline from a stale list doesn't undo a colleague's confirmation" with scenarios {
  with_sized_loden(street => {
    Street { staff, alba, loden, .. } = street
    expect summary(place(alba, loden, `{"38":10}`)) == ("requested", 1, 420_000)
    confirmed = confirm_order(add_person(staff, "/showroom/staff", "sam"), "alba", loden)
    expect is_refused(decline(staff, "alba", loden), 409, "wrong_status")
    expect alba.get("/orders/{loden}").body == confirmed.body

    expect is_refused(decline(staff, "alba", loden, 2, "confirmed"), 409, "order_changed")
    expect is_refused(decline(staff, "alba", loden, 2, "requested"), 409, "order_changed")
    for status in ["cancelled", "declined", "Confirmed", ""] {
      for id in ["alba", "nobody"] { expect decline(staff, id, loden, 1, status).status() == 400 }
    }

    expect summary(decline(staff, "alba", loden, 1, "confirmed")) == ("declined", 1, 420_000)
  })
}

test "an order that's only requested isn't declined as a confirmed one" with scenarios {
  with_sized_loden(street => {
    Street { staff, como, loden, .. } = street
    expect place(como, loden, `{"38":10}`).status() == 200
    expect is_refused(decline(staff, "como", loden, status: "confirmed"), 409, "wrong_status")
    expect summary(decline(staff, "como", loden)) == ("declined", 1, 420_000)
  })
}

test "a null status is refused, but a null price or quantities names none" with scenarios {
  with_loden(street => {
    Street { staff, alba, loden, .. } = street
    expect place(alba, loden, `{"one":10}`).status() == 200
    path = "/showroom/orders/alba/{loden}"
    expect staff.post("{path}/decline", `{"revision":1,"status":null}`).status() == 400

    nulls = `{"revision":1,"price":null,"quantities":null}`
    expect correct(staff, loden, `{"name":"Loden","price":45000}`).status() == 200
    expect is_refused(staff.post("{path}/confirm", nulls), 409, "price_changed")
    expect correct(staff, loden, `{"name":"Loden","price":42000}`).status() == 200
    expect summary(staff.post("{path}/confirm", nulls)) == ("confirmed", 1, 420_000)
  })
}

test "staff's list begins with the latest placing, and can be filtered" with scenarios {
  with_sized_loden(street => {
    Street { staff, alba, como, loden, .. } = street
    coat = post_coat(staff)
    for (buyer, style, quantities) in [
      (alba, loden, `{"38":9}`),
      (como, loden, `{"38":1}`),
      (como, coat, `{"one":1}`),
      (alba, loden, `{"38":1}`),
    ] {
      expect place(buyer, style, quantities).status() == 200
      move_clock(-5m)
    }

    expect confirm_order(staff, "como", loden).status() == 200
    expect listed(staff, "/showroom/orders", "style") == [loden, coat, loden]
    cases: List<(Text, List<Text>)> = [
      ("style=&status=", ["alba", "como", "como"]),
      ("style={loden}", ["alba", "como"]),
      ("status=requested", ["alba", "como"]),
      ("style={loden}&status=requested", ["alba"]),
      ("style={coat}&status=confirmed", []),
      ("style={loden[..8]}", []),
      ("style={"x".repeat(20_000)}", []),
    ]

    for (filter, boutiques) in cases {
      expect listed(staff, "/showroom/orders", "boutique", filter) == boutiques
    }

    expect staff.get("/showroom/orders?status=lost").status() == 400
  })
}

// ## Runs

test "no more is confirmed than the run, but a sold-out style is still dealt and asked for"
    with scenarios {
  with_sized_loden(street => {
    Street { staff, alba, brera, como, loden } = street
    expect set_run(staff, loden, 12).status() == 200
    expect place(alba, loden, `{"38":4,"40":6}`).status() == 200
    expect place(como, loden, `{"40":5,"42":15}`).status() == 200
    expect confirm_order(staff, "alba", loden).status() == 200
    expect is_refused(confirm_order(staff, "alba", loden), 409, "wrong_status")
    expect is_refused(confirm_order(staff, "como", loden), 409, "over_run")
    for part in [`{"38":1}`, `{"40":6}`] {
      expect confirm_order(staff, "como", loden, part: part).status() == 400
    }

    partial = confirm_order(staff, "como", loden, part: `{"40":2}`)
    expect summary(partial) == ("confirmed", 1, 84_000)
    expect partial.json_at("quantities") == `{"40":5,"42":15}`
    expect is_refused(set_run(staff, loden, 11), 409, "over_run")
    sums = totals(staff, loden)
    expect sums.int_at("run") == 12
    expect sums.json_at("confirmed")
      == `{"quantities":{"38":4,"40":8,"42":0},"units":12,"total":504000}`
    expect sums.json_at("requested") == `{"quantities":{"38":0,"40":0,"42":0},"units":0,"total":0}`

    wait(61m)
    expect place(brera, loden, `{"38":2}`).status() == 200
    expect is_refused(confirm_order(staff, "brera", loden), 409, "over_run")
    declined = decline(staff, "como", loden, status: "confirmed")
    expect declined.json_at("confirmed_quantities") == "null"
      and declined.int_at("total") == 840_000
    expect confirm_order(staff, "brera", loden).status() == 200
  })
}

test "a run is 0 or more, or null for no limit" with scenarios {
  with_sized_loden(street => {
    Street { staff, alba, loden, .. } = street
    expect totals(staff, loden).json_at("run") == "null"
    expect totals(staff, "unknown").status() == 404 and set_run(staff, "unknown", 1).status() == 404
    expect place(alba, loden, `{"38":1}`).status() == 200
    expect set_run(staff, loden, Int.max_value()).int_at("run") == Int.max_value()
    expect set_run(staff, loden, 0).body == totals(staff, loden).body

    path = "/showroom/styles/{loden}/run"
    for body in [`{}`, `{"units":-1}`, `{"units":1.5}`] {
      expect staff.put(path, body).status() == 400
    }

    expect is_refused(confirm_order(staff, "alba", loden), 409, "over_run")
    expect staff.put(path, `{"units":null}`).json_at("run") == "null"
    expect confirm_order(staff, "alba", loden).status() == 200
  })
}

test "an order keeps its price through a correction, and can be confirmed after a withdrawal"
    with scenarios {
  with_sized_loden(street => {
    Street { staff, alba, como, loden, .. } = street
    albas = place(alba, loden, `{"38":10}`)
    expect albas.text_at("details.name") == "Loden" and albas.int_at("details.price") == 42_000
    expect summary(albas) == ("requested", 1, 420_000)
    expect correct(staff, loden, `{"name":"Loden Long","price":52000}`).status() == 200
    expect alba.get("/orders/{loden}").body == albas.body

    expect is_refused(place(como, loden, `{"38":1}`), 409, "price_changed")
    comos = place(como, loden, `{"38":1}`, price: 52_000)
    expect comos.text_at("details.name") == "Loden Long"
    sums = totals(staff, loden)
    expect sums.int_at("requested.units") == 11 and sums.int_at("requested.total") == 472_000

    expect staff.post("/showroom/styles/{loden}/withdraw", "").status() == 204
    expect place(como, loden, `{"38":2}`, price: 52_000).status() == 404
    expect alba.get("/orders/{loden}").body == albas.body
    expect como.get("/orders/{loden}").body == comos.body
    expect summary(confirm_order(staff, "alba", loden, price: 42_000)) == ("confirmed", 1, 420_000)
    expect summary(confirm_order(staff, "como", loden)) == ("confirmed", 1, 52_000)
  })
}

test "an order at a mistyped price is only confirmed by naming that price" with scenarios {
  with_server(() => {
    staff = log_in("admin")
    alba = open_boutique(staff, "alba", 0)
    mistyped = `{"name":"Loden","category":"coats","price":420}`
    loden = staff.post("/showroom/styles", mistyped).text_at("id")
    placed = place(alba, loden, `{"one":10}`, price: 420)
    expect summary(placed) == ("requested", 1, 4200)
    expect correct(staff, loden, `{"name":"Loden","price":42000}`).status() == 200
    expect set_run(staff, loden, 5).status() == 200
    expect is_refused(confirm_order(staff, "alba", loden), 409, "price_changed")
    for price in [42_000, 0, Int.max_value()] {
      expect is_refused(confirm_order(staff, "alba", loden, price: price), 409, "price_changed")
    }

    for price in ["-1", "420.5", `"420"`, "9223372036854775808"] {
      body = "\{\"revision\":1,\"price\":{price}}"
      expect staff.post("/showroom/orders/alba/{loden}/confirm", body).status() == 400
    }

    expect is_refused(confirm_order(staff, "alba", loden, price: 420), 409, "over_run")
    expect alba.get("/orders/{loden}").body == placed.body
    expect summary(confirm_order(staff, "alba", loden, 1, `{"one":5}`, 420))
      == ("confirmed", 1, 2100)
    expect is_refused(confirm_order(staff, "alba", loden), 409, "wrong_status")
  })
}

test "of two orders that are confirmed at once, only one gets the last of the run" with scenarios {
  with_sized_loden(street => {
    Street { staff, alba, como, loden, .. } = street
    expect set_run(staff, loden, 10).status() == 200
    for buyer in [alba, como] { expect place(buyer, loden, `{"40":6}`).status() == 200 }
    expect listed(staff, "/showroom/orders", "boutique") == ["como", "alba"]
    expect listed(alba, "/orders", "boutique") == ["alba"]
    expect listed(como, "/orders", "boutique") == ["como"]

    ids = ["alba", "como"]
    replies = simulate(only: [], () => tasks.map(ids, id => confirm_order(staff, id, loden)))
    loser = if replies[0].status() == 200 { 1 } else { 0 }
    expect replies[1 - loser].status() == 200 and is_refused(replies[loser], 409, "over_run")
    expect listed(staff, "/showroom/orders", "boutique", "status=requested") == [ids[loser]]
  })
}

test "a buyer can't use staff's routes, even for their own order" with scenarios {
  with_sized_loden(street => {
    Street { alba, loden, .. } = street
    expect place(alba, loden, `{"40":6}`).status() == 200
    for refusal in [
      totals(alba, loden),
      set_run(alba, loden, 10),
      alba.get("/showroom/orders"),
      confirm_order(alba, "alba", loden),
      decline(alba, "alba", loden),
    ] {
      expect refusal.status() == 403
    }
  })
}

// ## Exclusives

test "a rival's confirmed order bars an exclusive, until it's declined" with scenarios {
  with_sized_loden(street => {
    Street { staff, alba, brera, loden, .. } = street
    expect place(alba, loden, `{"38":1}`).status() == 200
    expect confirm_order(staff, "alba", loden).status() == 200
    wait(61m)
    expect confirm_exclusive(staff, "brera", loden).status() == 404
    expect say(brera, loden, "Ours, please").status() == 201
    expect is_refused(confirm_exclusive(staff, "brera", loden), 409, "rival_has_order")
    expect feed_of(brera) == [loden]

    expect decline(staff, "alba", loden, status: "confirmed").status() == 200
    expect confirm_exclusive(staff, "brera", loden).status() == 200
  })
}

test "a rival's exclusive bars a confirmation, but later rivals keep what they have"
    with scenarios {
  with_sized_loden(street => {
    Street { staff, alba, brera, como, loden } = street
    albas = place(alba, loden, `{"38":1}`)
    expect place(como, loden, `{"38":1}`).status() == 200
    expect say(alba, loden, "Ours, please").status() == 201
    wait(61m)
    expect say(brera, loden, "No, ours").status() == 201
    expect confirm_exclusive(staff, "brera", loden).status() == 200
    expect alba.get("/orders/{loden}").body == albas.body
    expect is_refused(confirm_order(staff, "alba", loden), 409, "rival_has_exclusive")
    comos = confirm_order(staff, "como", loden)
    expect summary(comos) == ("confirmed", 1, 42_000)

    expect staff.put("/showroom/boutiques/brera/agreements/como", "").status() == 204
    expect como.get("/orders/{loden}").body == comos.body
    expect confirm_exclusive(staff, "brera", loden).status() == 200

    // Each of these has a second reason to be refused, which comes later.
    expect set_run(staff, loden, 1).status() == 200
    expect staff.put("/showroom/boutiques/alba/agreements/como", "").status() == 204
    expect is_refused(confirm_order(staff, "alba", loden), 409, "rival_has_exclusive")
    expect is_refused(confirm_order(staff, "como", loden), 409, "wrong_status")
    expect is_refused(confirm_order(staff, "alba", loden, price: 1), 409, "price_changed")
    expect is_refused(confirm_exclusive(staff, "alba", loden), 409, "rival_has_exclusive")
  })
}

test "of an order and a rival's exclusive that are confirmed at once, only one stands"
    with scenarios {
  with_sized_loden(street => {
    Street { staff, alba, brera, loden, .. } = street
    expect place(alba, loden, `{"38":1}`).status() == 200
    wait(61m)
    expect say(brera, loden, "Ours, please").status() == 201
    (order, exclusive) = simulate(only: [], () => {
      tasks.all(
        () => confirm_order(staff, "alba", loden),
        () => confirm_exclusive(staff, "brera", loden),
      )
    })

    expect (order.status() == 200 and is_refused(exclusive, 409, "rival_has_order"))
      or (exclusive.status() == 200 and is_refused(order, 409, "rival_has_exclusive"))
  })
}

// ## Conversations

test "staff may open a conversation about an order, even after the preview" with scenarios {
  with_sized_loden(street => {
    Street { staff, alba, como, loden, .. } = street
    expect place(alba, loden, `{"38":1}`).status() == 200
    wait(61m)
    opening = answer(staff, "alba", loden, "About Loden")
    expect opening.status() == 201 and opening.int_at("number") == 1
    expect say(alba, loden, "Yes?").int_at("number") == 2
    expect answer(staff, "como", loden, "About Loden").status() == 404
    expect say(como, loden, "Is it too late?").status() == 404
  })
}

test "so may the buyer, whatever became of the order" with scenarios {
  status = each("requested", "confirmed", "cancelled", "declined")
  with_sized_loden(street => {
    Street { staff, alba, loden, .. } = street
    other = post_coat(staff)
    placed = place(alba, loden, `{"38":1}`)
    last = match status {
      "confirmed" => confirm_order(staff, "alba", loden)
      "cancelled" => cancel(alba, loden)
      "declined" => decline(staff, "alba", loden)
      else => placed
    }

    expect last.text_at("status") == status
    wait(3h)
    expect alba.get("/conversations").int_at("items.size") == 0
    expect say(alba, loden, "About our order").int_at("number") == 1
    expect say(alba, other, "And this one?").status() == 404
  })
}
