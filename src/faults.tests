// Requests that race, and a server that crashes.
import tasks
import server/scenarios {
  Reply, TestClient, becomes_true, kill, move_clock, power_loss, start, wait,
}
import ./scenes {
  Shop, add_person, cancel, confirm_exclusive, confirm_order, correct, decline, feed_of, holders,
  log_in, open_boutique, place, post_coat, put_boutique, say, second_look, set_run, totals,
  with_server,
}

test "of two rivals' exclusives that are confirmed at once, only one stands" with scenarios {
  with_server(() => {
    staff = log_in("admin")
    (ann, bo) = (open_boutique(staff, "ann", 0), open_boutique(staff, "bo", 50_000))
    coat = post_coat(staff)
    for buyer in [ann, bo] { expect say(buyer, coat, "Ours, please.").status() == 201 }
    put_boutique(staff, "bo", 20)

    replies =
      simulate(only: [], () => tasks.map(["ann", "bo"], id => confirm_exclusive(staff, id, coat)))
    expect replies.map(reply => reply.status()).sorted() == [200, 409]
    expect staff.get("/showroom/styles/{coat}").int_at("exclusives.size") == 1
  })
}

test "a boutique that moves in while a style is posted never shares it with its rival"
    with scenarios {
  with_server(() => {
    staff = log_in("admin")
    (ann, bo) = (open_boutique(staff, "ann", 0), open_boutique(staff, "bo", 50_000))
    (coat, _) = simulate(
      only: [],
      () => tasks.all(() => post_coat(staff), () => put_boutique(staff, "bo", 20)),
    )
    expect feed_of(ann) == [coat] and feed_of(bo).is_empty()
  })
}

test "a boutique's buyers can't flood the store, by racing or by a restart" with scenarios {
  set_time_limit(5m)
  with_server(() => {
    staff = log_in("admin")
    (ann, bo) = (open_boutique(staff, "ann", 0), open_boutique(staff, "bo", 50_000))
    al = add_person(staff, "/showroom/boutiques/ann/buyers", "al")
    coats = List.filled_by(4, _ => post_coat(staff))
    with_ann = "/showroom/conversations/ann/{coats[0]}/messages"
    for sent in 0..1999 { expect say(ann, coats[sent % 3], "More").status() == 201 }
    expect staff.post(with_ann, `{"text":"Yes?"}`).status() == 201

    // One message is left for today, and the boutique's two buyers both want it.
    replies = tasks.map([ann, al], buyer => say(buyer, coats[0], "Last"))
    expect replies.map(reply => reply.status()).sorted() == [201, 429]

    kill()
    start([])
    expect say(al, coats[3], "Twelve").text_at("error") == "too_many_today"
    expect say(bo, coats[0], "Six").status() == 201
    expect staff.post(with_ann, `{"text":"Tomorrow"}`).status() == 201

    wait(14h)  // It's now just after 23:00.
    refusal = say(ann, coats[0], "Now?")
    expect refusal.status() == 429
      and 3000 < (refusal.header("retry-after").to_int() else 0) <= 3600
    wait(1h)
    expect say(ann, coats[0], "Good morning").status() == 201
  })
}

fn post_with_key(staff: TestClient, key: Int) -> Reply {
  coat = `{"name":"Coat","category":"coats","price":1}`
  staff.with_header("idempotency-key", "key-{key}").post("/showroom/styles", coat)
}

test "whatever fails, styles posted together are each dealt once, and rivals share them evenly"
    with scenarios {
  with_server(() => {
    staff = log_in("admin")
    for id in ["ann", "bo"] { put_boutique(staff, id, 0) }
    replies = simulate(() => tasks.map_index(2, key => post_with_key(staff, key)))

    saved = staff.get("/showroom/styles")
    for reply in replies {
      if reply.end is :status(201) { expect saved.contains(reply.text_at("id")) }
    }

    // A client that got no reply can't tell if its style was saved, so it tries again.
    coats = tasks.map_index(2, key => post_with_key(staff, key).text_at("id"))
    expect coats.flat_map(coat => holders(staff, coat)).sorted() == ["ann", "bo"]
    expect staff.get("/showroom/styles").int_at("items.size") == 2
    for id in ["ann", "bo"] {
      expect staff.get("/showroom/boutiques/{id}/standing").int_at("first_looks_this_season") == 1
    }
  })
}

test "whatever fails as a wave ends, the next is dealt once" with scenarios {
  with_server(() => {
    staff = log_in("admin")
    for id in ["ann", "bo", "cy"] { put_boutique(staff, id, 0) }
    coat = post_coat(staff)
    simulate(() => {
      move_clock(1h)
      wait(5s)
    })

    expect becomes_true(2m, () => holders(staff, coat) == ["bo"])
    expect staff.get("/showroom/styles/{coat}").int_at("wave") == 2
  })
}

test "a style that's withdrawn just as its wave ends isn't dealt again" with scenarios {
  with_server(() => {
    staff = log_in("admin")
    buyers = ["ann", "bo", "cy"].map(id => open_boutique(staff, id, 0))
    coat = post_coat(staff)
    (_, withdrawal) = simulate(only: [], () => {
      tasks.all(() => move_clock(1h), () => staff.post("/showroom/styles/{coat}/withdraw", ""))
    })

    expect withdrawal.status() == 204
    for _ in 0..3 {
      expect buyers.all(buyer => feed_of(buyer).is_empty())
      wait(40m)
    }
  })
}

test "a style that's corrected just as its wave ends is dealt once, by one price or the other"
    with scenarios {
  with_server(() => {
    staff = log_in("admin")
    for id in ["ann", "bo"] { put_boutique(staff, id, 0) }
    put_boutique(staff, "cy", 9000, Shop { max_price: 5000 })
    coat = post_coat(staff)
    (_, reply) = simulate(only: [], () => {
      tasks.all(() => move_clock(1h), () => correct(staff, coat, `{"name":"Coat","price":4200}`))
    })

    // The reply shows which of the two came first.
    expected: List<Text> = if reply.int_at("wave") == 1 { ["bo", "cy"] } else { ["bo"] }
    expect becomes_true(2m, () => holders(staff, coat) == expected)
    shown = staff.get("/showroom/styles/{coat}")
    expect shown.int_at("wave") == 2 and shown.int_at("style.price") == 4200
  })
}

test "a long outage skips nobody's wave, and loses no reply" with scenarios {
  with_server(() => {
    staff = log_in("admin")
    (ann, bo) = (open_boutique(staff, "ann", 0), open_boutique(staff, "bo", 20))
    coat = post_coat(staff)
    expect say(ann, coat, "Twelve").status() == 201
    power_loss()
    move_clock(100h)
    start([])
    expect becomes_true(10s, () => feed_of(bo) == [coat])
    expect ann.get("/conversations/{coat}/messages").text_at("items.0.text") == "Twelve"

    // Setting the clock back doesn't give the first wave its preview again.
    move_clock(-100h)
    expect feed_of(ann).is_empty() and feed_of(bo) == [coat]
  })
}

test "an order that's replaced or cancelled as it's confirmed is confirmed as staff saw it, or not at all"
    with scenarios {
  is_cancelled = each(true, false)
  with_server(() => {
    staff = log_in("admin")
    ann = open_boutique(staff, "ann", 0)
    coat = post_coat(staff)
    expect place(ann, coat, `{"one":2}`).status() == 200
    (anns, staffs) = simulate(only: [], () => {
      tasks.all(
        () => if is_cancelled { cancel(ann, coat) } else { place(ann, coat, `{"one":9}`) },
        () => confirm_order(staff, "ann", coat),
      )
    })

    expect [anns.status(), staffs.status()].sorted() == [200, 409]
    (winner, units) = if anns.status() == 200 { (anns, 0) } else { (staffs, 2) }
    expect ann.get("/orders/{coat}").body == winner.body
    expect totals(staff, coat).int_at("confirmed.units") == units
  })
}

test "of a confirmation and a decline that are sent at once, only one stands" with scenarios {
  with_server(() => {
    staff = log_in("admin")
    ann = open_boutique(staff, "ann", 0)
    coat = post_coat(staff)
    expect place(ann, coat, `{"one":2}`).status() == 200
    (yes, no) = simulate(only: [], () => {
      tasks.all(() => confirm_order(staff, "ann", coat), () => decline(staff, "ann", coat))
    })

    (winner, loser) = if yes.status() == 200 { (yes, no) } else { (no, yes) }
    expect ann.get("/orders/{coat}").body == winner.body
    expect loser.status() == 409 and loser.text_at("error") == "wrong_status"
  })
}

test "whatever fails, the run is never oversold and none of it goes missing" with scenarios {
  with_server(() => {
    staff = log_in("admin")
    (ann, bo) = (open_boutique(staff, "ann", 0), open_boutique(staff, "bo", 50_000))
    coat = post_coat(staff)
    for buyer in [ann, bo] { expect place(buyer, coat, `{"one":6}`).status() == 200 }
    expect set_run(staff, coat, 12).status() == 200
    expect confirm_order(staff, "ann", coat).status() == 200
    replies = simulate(() => {
      tasks.map_index(3, task => match task {
        0 => decline(staff, "ann", coat, status: "confirmed")
        1 => confirm_order(staff, "bo", coat)
        else => set_run(staff, coat, 6)
      })
    })

    for at, buyer in [ann, bo] {
      if replies[at].end is :status(200) {
        expect buyer.get("/orders/{coat}").body == replies[at].body
      }
    }

    sums = totals(staff, coat)
    units = sums.int_at("confirmed.units")
    expect units <= sums.int_at("run")
    if replies[2].end is :status(200) { expect sums.int_at("run") == 6 }
    if units > 0 { expect set_run(staff, coat, units - 1).status() == 409 }
    expect set_run(staff, coat, units).status() == 200
  })
}

test "of two rivals' second looks that are given at once, only one stands" with scenarios {
  // so they've both had the style, or both missed it
  were_there = each(["ann", "bo"], ["cy", "di"])
  with_server(() => {
    staff = log_in("admin")
    for id in were_there { put_boutique(staff, id, 0) }
    coat = post_coat(staff)
    wait(3h)
    for id in ["ann", "bo"] { put_boutique(staff, id, 0) }
    replies = simulate(only: [], () => tasks.map(["ann", "bo"], id => second_look(staff, id, coat)))
    expect replies.map(reply => reply.status()).sorted() == [200, 409]
    expect holders(staff, coat) == [if replies[0].status() == 200 { "ann" } else { "bo" }]
  })
}

test "a style that's withdrawn as a second look is given stays out of the feed" with scenarios {
  with_server(() => {
    staff = log_in("admin")
    ann = open_boutique(staff, "ann", 0)
    coat = post_coat(staff)
    wait(2h)
    (_, withdrawal) = simulate(only: [], () => {
      tasks.all(
        () => second_look(staff, "ann", coat),
        () => staff.post("/showroom/styles/{coat}/withdraw", ""),
      )
    })

    expect withdrawal.status() == 204 and feed_of(ann).is_empty()
    expect second_look(staff, "ann", coat).text_at("error") == "withdrawn"
  })
}

test "a second look that comes before an overdue wave is dealt joins it, and skips nobody"
    with scenarios {
  with_server(() => {
    staff = log_in("admin")
    for (id, meters) in [("ann", 0), ("bo", 20), ("cy", 9000)] { put_boutique(staff, id, meters) }
    coat = post_coat(staff)
    move_clock(1h)
    replies = simulate(only: [], () => tasks.map(["ann", "cy"], id => second_look(staff, id, coat)))
    expect replies[0].text_at("error") == "rival_has_preview"
    expect replies[1].int_at("wave") == 2 and replies[1].json_at("holders") == `["bo","cy"]`

    // The job doesn't end the new wave in place of the old one.
    wait(58m)
    expect staff.get("/showroom/styles/{coat}").body == replies[1].body
  })
}

test "whatever fails, a second look that's asked for again starts one wave, which ends"
    with scenarios {
  with_server(() => {
    staff = log_in("admin")
    put_boutique(staff, "ann", 0)
    coat = post_coat(staff)
    wait(2h)
    first = simulate(() => second_look(staff, "ann", coat))
    again = second_look(staff, "ann", coat)
    expect again.int_at("wave") == 2 and again.json_at("holders") == `["ann"]`
    if first.end is :status(200) { expect first.body == again.body }
    wait(61m)
    expect holders(staff, coat).is_empty()
  })
}
