// These try every route, including any that's added later, to find what one boutique can learn of
// another, or do to it.
import json
import server/access_test { Customer }
import server/request_search
import server/scenarios { Reply, TestClient, anonymous, checkpoint, wait }
import server/two_worlds
import ./scenes {
  Shop, answer, confirm_exclusive, confirm_order, decline, feed_of, invite, join, log_in,
  open_boutique, place, post_coat, profile_at, put_boutique, put_customers, say, second_look,
  set_run, with_server,
}

// A boutique that has a preview, a conversation, an exclusive and an order. It carries a category
// of its own, so that its style is in nobody else's feed.
fn set_up_customer(name: Str) -> Customer {
  staff = log_in("admin")
  buyer = open_boutique(staff, name, 0, Shop { categories: [name] })
  put_customers(staff, name, ["{name}'s customer"])
  put_boutique(staff, "{name}-rival", 0)
  agreement = "/showroom/boutiques/{name}/agreements/{name}-rival"
  expect staff.put(agreement, "").status() == 204 and staff.delete(agreement).status() == 204

  style = json.object().put("name", "Coat for {name}").put("category", name).put("price", 100)
  coat = staff.post("/showroom/styles", style.put("sizes", ["38", "40"]).finish()).text_at("id")
  expect say(buyer, coat, "{name} would like twelve").status() == 201
  expect staff.post("/showroom/conversations/{name}/{coat}/messages", `{"text":"Yes"}`).status()
    == 201
  expect confirm_exclusive(staff, name, coat).status() == 200
  expect place(buyer, coat, `{"38":2,"40":1}`, price: 100).status() == 200
  expect set_run(staff, coat, 2).status() == 200
  expect confirm_order(staff, name, coat, part: `{"38":1,"40":1}`).status() == 200
  expect decline(staff, name, coat, status: "confirmed").status() == 200
  expect place(buyer, coat, `{"38":1}`, price: 100).status() == 200
  expect second_look(staff, name, coat).status() == 200

  invitation = invite(staff, "/showroom/boutiques/{name}/buyers", "{name}2")
  expect join("{name}2", invitation).status() == 204
  removal = staff.new_request("DELETE", "/showroom/people/{invitation.text_at("id")}", "")
  Customer {
    people: [buyer],
    staff: [staff],
    staff_only: ["/showroom/*"],
    leavers: [(log_in("{name}2"), removal)],
  }
}

test "each route keeps boutiques apart" with scenarios {
  set_time_limit(5m)
  access_test.run(with_server, set_up_customer, [:shared_input("POST /join", "code")])
}

test "no sequence of requests breaks a rule" (seed: request_search.Seed) with scenarios {
  request_search.run(with_server, seed, set_up_customer)
}

test "nobody else can tell that Ann replied, even in the same wave" with scenarios {
  set_time_limit(5m)
  two_worlds.run(with_server, worlds => {
    staff = log_in("admin")
    (ann, bo) = (open_boutique(staff, "ann", 0), open_boutique(staff, "bo", 20))
    cy = open_boutique(staff, "cy", 9000)
    coat = post_coat(staff)
    _ = worlds.secretly(
      owner: ann,
      outsiders: [bo, cy, anonymous()],
      () => say(ann, coat, "Twelve"),
    )
    expect say(cy, coat, "Six").status() == 201
  })
}

test "a buyer can't tell who their rival is" with scenarios {
  set_time_limit(5m)
  two_worlds.run(with_server, worlds => {
    staff = log_in("admin")
    zed = open_boutique(staff, "zed", 0)
    _ = worlds.secretly_either(
      owner: staff,
      outsiders: [zed, anonymous()],
      () => staff.put("/showroom/boutiques/ann", profile_at("ann", 20)),
      () => staff.put("/showroom/boutiques/bo", profile_at("bo", 500)),
    )

    coat = post_coat(staff)
    expect feed_of(zed).is_empty()
    wait(61m)
    expect say(zed, coat, "Six").status() == 201
  })
}

test "nobody else can tell that staff answered Ann" with scenarios {
  set_time_limit(5m)
  two_worlds.run(with_server, worlds => {
    staff = log_in("admin")
    (ann, bo) = (open_boutique(staff, "ann", 0), open_boutique(staff, "bo", 20))
    cy = open_boutique(staff, "cy", 9000)
    coat = post_coat(staff)
    for buyer in [ann, cy] { expect say(buyer, coat, "In green?").status() == 201 }
    _ = worlds.secretly(
      owner: ann,
      outsiders: [bo, cy, anonymous()],
      () => answer(staff, "ann", coat, "For you, yes"),
    )

    expect answer(staff, "cy", coat, "Only in gray").status() == 201
    wait(61m)
    expect say(bo, coat, "Six").status() == 201
  })
}

// Follows a list to its end, one item at a time, and returns how many pages it has.
fn count_pages(buyer: TestClient, path: Str) -> Int {
  var page = buyer.get("{path}?limit=1"), pages = 1
  while page.json_at("next") != "null" {
    page = buyer.get("{path}?limit=1&from={page.text_at("next")}")
    pages += 1
  }

  pages
}

test "no page or cursor of Bo's tells of the conversations beside his" with scenarios {
  set_time_limit(5m)
  two_worlds.run(with_server, worlds => {
    // Their rows sort just before and just after Bo's, and one id begins with his.
    staff = log_in("admin")
    (ann, bo) = (open_boutique(staff, "ann", 0), open_boutique(staff, "bo", 9000))
    bo2 = open_boutique(staff, "bo2", 18_000)
    coats = [post_coat(staff), post_coat(staff), post_coat(staff)]
    for coat in coats[..2] {
      for buyer in [ann, bo, ann, bo] { expect say(buyer, coat, "In green?").status() == 201 }
    }

    messages = "/conversations/{coats[0]}/messages"
    anns_cursors = ["/conversations", messages].map(path => {
      "{path}?limit=1&from={ann.get("{path}?limit=1").text_at("next")}"
    })

    _ = worlds.secretly(owner: ann, outsiders: [bo, anonymous()], () => {
      for coat in coats { expect say(bo2, coat, "Nine").status() == 201 }
      expect say(ann, coats[0], "Twelve").status() == 201
      say(ann, coats[2], "Twelve")
    })

    expect say(bo, coats[2], "Six").status() == 201
    expect count_pages(bo, "/conversations") == 3 and count_pages(bo, messages) == 2
    for path in anns_cursors { _ = bo.get(path) }
  })
}

test "a rival's exclusive looks just like a withdrawal" with scenarios {
  set_time_limit(5m)
  two_worlds.run(with_server, worlds => {
    // Ann has had the coat, Bo has it now and has replied, and Cy is still waiting.
    staff = log_in("admin")
    (ann, bo) = (open_boutique(staff, "ann", 0), open_boutique(staff, "bo", 20))
    cy = open_boutique(staff, "cy", 40)
    coat = post_coat(staff)
    expect say(ann, coat, "Ours, please").status() == 201
    wait(61m)
    expect say(bo, coat, "No, ours").status() == 201
    _ = worlds.secretly_either(
      owner: ann,
      outsiders: [bo, cy, anonymous()],
      () => confirm_exclusive(staff, "ann", coat),
      () => staff.post("/showroom/styles/{coat}/withdraw", ""),
    )

    expect feed_of(bo).is_empty()
    wait(61m)
    expect feed_of(cy).is_empty()
  })
}

test "an exclusive doesn't show to a rival who has had the style, or to a shop far away"
    with scenarios {
  set_time_limit(5m)
  two_worlds.run(with_server, worlds => {
    staff = log_in("admin")
    (ann, bo) = (open_boutique(staff, "ann", 0), open_boutique(staff, "bo", 20))
    coat = post_coat(staff)
    expect say(ann, coat, "Ours, please").status() == 201
    cy = open_boutique(staff, "cy", 9000)
    wait(61m)
    for buyer in [bo, cy] { expect say(buyer, coat, "No, ours").status() == 201 }
    _ = worlds.secretly(
      owner: bo,
      outsiders: [ann, cy, anonymous()],
      () => confirm_exclusive(staff, "bo", coat),
    )

    expect feed_of(cy) == [coat]
  })
}

test "no account or style that's added later counts Ann's reply in its id" with scenarios {
  set_time_limit(5m)
  two_worlds.run(with_server, worlds => {
    staff = log_in("admin")
    (ann, bo) = (open_boutique(staff, "ann", 0), open_boutique(staff, "bo", 9000))
    coat = post_coat(staff)
    _ = worlds.secretly(owner: ann, outsiders: [bo, anonymous()], () => say(ann, coat, "Twelve"))

    // Cy joins and logs in as `anonymous()`, so those replies are compared too.
    _ = open_boutique(staff, "cy", 18_000)
    expect say(bo, post_coat(staff), "Six").status() == 201
  })
}

test "nobody else can tell that Ann ordered, even from a cursor" with scenarios {
  set_time_limit(5m)
  two_worlds.run(with_server, worlds => {
    staff = log_in("admin")
    (ann, bo) = (open_boutique(staff, "ann", 0), open_boutique(staff, "bo", 9000))
    coats = [post_coat(staff), post_coat(staff), post_coat(staff)]
    expect place(bo, coats[0], `{"one":1}`).status() == 200
    _ = worlds.secretly(owner: ann, outsiders: [bo, anonymous()], () => {
      placed = place(ann, coats[1], `{"one":12}`)
      expect confirm_order(staff, "ann", coats[1]).status() == 200
      placed
    })

    for coat in coats[1..] { expect place(bo, coat, `{"one":1}`).status() == 200 }
    expect count_pages(bo, "/orders") == 3
  })
}

test "a buyer can't tell that a style has a run, or that it's sold out" with scenarios {
  set_time_limit(5m)
  two_worlds.run(with_server, worlds => {
    staff = log_in("admin")
    ann = open_boutique(staff, "ann", 0)
    put_boutique(staff, "bo", 9000)
    coat = post_coat(staff)
    _ = worlds.secretly(owner: staff, outsiders: [ann, anonymous()], () => set_run(staff, coat, 0))
    expect place(ann, coat, `{"one":12}`).status() == 200

    // two_worlds can't make up arguments for these.
    expect confirm_order(ann, "ann", coat).status() == 403
    agreement = "/showroom/boutiques/ann/agreements/bo"
    expect ann.put(agreement, "").status() == 403 and ann.delete(agreement).status() == 403
  })
}

test "nobody else can tell that Ann has a second look, even in the same wave" with scenarios {
  set_time_limit(5m)
  two_worlds.run(with_server, worlds => {
    staff = log_in("admin")
    ann = open_boutique(staff, "ann", 9000)
    (bo, cy) = (open_boutique(staff, "bo", 0), open_boutique(staff, "cy", 20))
    coat = post_coat(staff)
    wait(61m)
    _ = worlds.secretly(
      owner: ann,
      outsiders: [bo, cy, anonymous()],
      () => second_look(staff, "ann", coat),
    )

    expect say(cy, coat, "Six").status() == 201
  })
}

test "a reply's text isn't logged" with scenarios {
  with_server(() => {
    staff = log_in("admin")
    ann = open_boutique(staff, "ann", 0)
    since = checkpoint()
    expect say(ann, post_coat(staff), "Twelve in green").status() == 201
    expect say(ann, "no-such-style", "Twelve in green").status() == 404
    expect since.places_reached("Twelve in green").is_empty()
  })
}
