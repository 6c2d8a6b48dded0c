// These run the real server, and follow a style from the boutiques' profiles through its waves to a
// conversation and an exclusive. The other .tests files are each named for their subject.
import json
import server/scenarios {
  TestClient, anonymous, becomes_true, count_writes_containing, set_disk_fault, wait,
}
import ./scenes {
  Shop, Street, confirm_exclusive, confirm_order, feed_of, holders, is_refused, log_in,
  open_boutique, place, post_coat, profile_at, put_boutique, put_customers, refused_second_look,
  say, show_style, with_loden, with_server,
}

// ## Boutiques

test "only staff can save a boutique" with scenarios {
  with_server(() => {
    expect anonymous().put("/showroom/boutiques/ann", profile_at("ann", 0)).status() == 401
    saved = log_in("admin").put("/showroom/boutiques/ann", profile_at("ann", 0))
    expect saved.text_at("profile.name") == "Chez ann" and saved.int_at("profile.radius_m") == 1000
  })
}

test "a profile that makes no sense is refused" with scenarios {
  with_server(() => {
    staff = log_in("admin")
    for body in [
      `{"name":" ","latitude":0,"longitude":0,"categories":[]}`,
      `{"name":"a","latitude":91,"longitude":0,"categories":[]}`,
      `{"name":"a","latitude":0,"longitude":-181,"categories":[]}`,
      `{"name":"a","latitude":0,"longitude":0,"categories":["Coats"]}`,
      `{"name":"a","latitude":0,"longitude":0,"categories":[],"radius_m":-1}`,
      `{"name":"a","latitude":0,"longitude":0,"categories":[],"min_price":2,"max_price":1}`,
    ] {
      expect staff.put("/showroom/boutiques/ann", body).status() == 400
    }
  })
}

test "boutiques are listed in pages" with scenarios {
  with_server(() => {
    staff = log_in("admin")
    for id in ["cy", "ann", "bo"] { put_boutique(staff, id, 0) }
    first = staff.get("/showroom/boutiques?limit=2")
    expect first.text_at("items.0.id") == "ann" and first.int_at("items.size") == 2
    rest = staff.get("/showroom/boutiques?from={first.text_at("next")}")
    expect rest.text_at("items.0.id") == "cy" and rest.json_at("next") == "null"
    expect staff.get("/showroom/boutiques/bo").text_at("profile.name") == "Chez bo"
    expect staff.get("/showroom/boutiques/di").status() == 404
  })
}

// ## Rivals

fn rivals_of(staff: TestClient, id: Str) -> Text {
  staff.get("/showroom/boutiques/{id}/rivals").json_at("rivals")
}

test "boutiques are rivals if either is within the other's radius" with scenarios {
  with_server(() => {
    staff = log_in("admin")
    for (id, meters) in [("ann", 0), ("bo", 990), ("cy", -1010)] { put_boutique(staff, id, meters) }
    expect rivals_of(staff, "ann") == `[{"id":"bo","reasons":["distance"]}]`
    expect rivals_of(staff, "cy") == "[]"

    put_boutique(staff, "cy", -1010, Shop { radius_m: 1500 })
    expect rivals_of(staff, "cy") == `[{"id":"ann","reasons":["distance"]}]`
    expect rivals_of(staff, "ann").contains("cy")
  })
}

test "an agreed exclusive makes two boutiques rivals until it's ended" with scenarios {
  with_server(() => {
    staff = log_in("admin")
    put_boutique(staff, "ann", 0)
    put_boutique(staff, "bo", 50_000)
    expect staff.put("/showroom/boutiques/ann/agreements/ann", "").status() == 400
    expect staff.put("/showroom/boutiques/ann/agreements/di", "").status() == 404
    expect staff.put("/showroom/boutiques/di/agreements/ann", "").status() == 404

    expect staff.put("/showroom/boutiques/ann/agreements/bo", "").status() == 204
    put_boutique(staff, "bo", 60_000)
    expect rivals_of(staff, "ann") == `[{"id":"bo","reasons":["agreed_exclusive"]}]`

    expect staff.get("/showroom/boutiques/bo").json_at("excluded_by") == `["ann"]`

    // Bo has no agreement to end, and Ann's stands.
    expect staff.delete("/showroom/boutiques/bo/agreements/ann").status() == 204
    expect rivals_of(staff, "bo") == `[{"id":"ann","reasons":["agreed_exclusive"]}]`

    expect staff.delete("/showroom/boutiques/ann/agreements/bo").status() == 204
    expect rivals_of(staff, "ann") == "[]"
  })
}

test "boutiques are rivals while they share customers, whichever list changed last" with scenarios {
  with_server(() => {
    staff = log_in("admin")
    put_boutique(staff, "ann", 0)
    put_boutique(staff, "bo", 50_000)
    put_customers(staff, "ann", ["zoe@example.com", "yan@example.com"])
    expect rivals_of(staff, "ann") == "[]"

    put_customers(staff, "bo", ["zoe@example.com", "xia@example.com"])
    expect rivals_of(staff, "ann") == `[{"id":"bo","reasons":["shared_customers"]}]`
    expect rivals_of(staff, "bo") == `[{"id":"ann","reasons":["shared_customers"]}]`

    put_customers(staff, "ann", ["yan@example.com"])
    expect rivals_of(staff, "ann") == "[]" and rivals_of(staff, "bo") == "[]"
    expect staff.put("/showroom/boutiques/di/customers", `{"customers":[]}`).status() == 404
    expect count_writes_containing("zoe@example.com") == 0
  })
}

test "a shared customer is found, whatever case or accents each list is typed with" with scenarios {
  (anns, bos) = each(
    ("νικος.παπας@example.gr", "ΝΙΚΟΣ.ΠΑΠΑΣ@EXAMPLE.GR"),
    ("Jo Strauß", "JO STRAUSS"),
    ("zo\u{e9}@example.com", "zoe\u{301}@example.com"),
  )

  with_server(() => {
    staff = log_in("admin")
    for (id, meters) in [("ann", 0), ("bo", 50_000)] { put_boutique(staff, id, meters) }
    put_customers(staff, "ann", [anns])
    put_customers(staff, "bo", [bos])
    expect holders(staff, post_coat(staff)) == ["ann"]
  })
}

test "customers whose keys differ in an accent or a Turkish i aren't shared" with scenarios {
  (albas, comos) = each(("IŞIK", "Işık"), ("İPEK", "ipek"), ("Émile", "Emile"))
  with_server(() => {
    staff = log_in("admin")
    for (id, meters) in [("alba", 0), ("como", 50_000)] { put_boutique(staff, id, meters) }
    put_customers(staff, "alba", [albas])
    put_customers(staff, "como", [comos])
    expect rivals_of(staff, "alba") == "[]"
  })
}

test "a rival is listed once, with every reason in order" with scenarios {
  with_server(() => {
    staff = log_in("admin")
    for (id, meters) in [("alba", 0), ("brera", 20), ("como", 50_000)] {
      put_boutique(staff, id, meters)
    }

    for (id, customer) in [("como", "Emile"), ("alba", "ÉMILE"), ("brera", "émile")] {
      put_customers(staff, id, [customer])
    }

    expect staff.put("/showroom/boutiques/brera/agreements/alba", "").status() == 204
    expect rivals_of(staff, "alba")
      == `[{"id":"brera","reasons":["distance","shared_customers","agreed_exclusive"]}]`
  })
}

// ## Waves and feeds

test "a style goes to one wave after another until everyone has had it" with scenarios {
  with_server(() => {
    staff = log_in("admin")
    for (id, meters) in [("ann", 0), ("bo", 20), ("cy", 9000)] { put_boutique(staff, id, meters) }
    coat = post_coat(staff)
    expect holders(staff, coat) == ["ann", "cy"]

    put_boutique(staff, "di", 20_000)  // A newcomer joins the later waves.
    wait(59m)
    expect holders(staff, coat) == ["ann", "cy"]
    wait(2m)
    expect holders(staff, coat) == ["bo", "di"]
    wait(1h)
    shown = staff.get("/showroom/styles/{coat}")
    expect shown.json_at("holders") == "[]" and shown.json_at("wave_ends") == "null"
    expect shown.int_at("wave") == 2 and shown.int_at("served.size") == 4
  })
}

test "rivals take turns at the first look" with scenarios {
  with_server(() => {
    staff = log_in("admin")
    for id in ["ann", "bo", "cy"] { put_boutique(staff, id, 0) }
    var last = ""
    for first in ["ann", "bo", "cy", "ann", "bo", "cy"] {
      wait(1s)
      last = post_coat(staff)
      expect holders(staff, last) == [first]
    }

    expect staff.get("/showroom/boutiques/ann/standing").body
      == `{"recent_waits":2,"waits_by_category":{"coats":2},"first_looks_this_season":2}`
    expect staff.get("/showroom/styles").text_at("items.0.id") == last
  })
}

test "a style that suits nobody isn't posted" with scenarios {
  with_server(() => {
    staff = log_in("admin")
    put_boutique(staff, "ann", 0)
    hat = `{"name":"Cloche","category":"hats","price":9000}`
    expect staff.post("/showroom/styles", hat).text_at("error") == "suits_nobody"
    expect staff.get("/showroom/styles").int_at("items.size") == 0
  })
}

test "a buyer's feed has a style during their wave only" with scenarios {
  with_server(() => {
    staff = log_in("admin")
    (ann, bo) = (open_boutique(staff, "ann", 0), open_boutique(staff, "bo", 20))
    coat = post_coat(staff)
    expect feed_of(ann) == [coat] and feed_of(bo).is_empty()
    expect ann.get("/feed").text_at("previews.0.style.name") == "Loden coat"
    expect ann.get("/feed").is_time_near("previews.0.until", 1h)
    expect staff.get("/feed").status() == 403

    wait(61m)
    expect feed_of(ann).is_empty() and feed_of(bo) == [coat]
  })
}

test "a buyer is shown all of a style, as it was posted" with scenarios {
  with_server(() => {
    staff = log_in("admin")
    ann = open_boutique(staff, "ann", 0)
    coat = json.object()
      .put("name", "Loden")
      .put("description", "Boiled wool")
      .put("image_url", "https://example.com/loden.jpg")
      .put("category", "coats")
      .put("price", 42_000)
      .put("preview_hours", 3)
      .put("sizes", ["S", "s", " s", "🧥".repeat(20)])
      .finish()
    expect staff.post("/showroom/styles", coat).json_at("style") == coat
    expect ann.get("/feed").json_at("previews.0.style") == coat
  })
}

test "a style has 1 to 30 different sizes, or else just one" with scenarios {
  with_server(() => {
    staff = log_in("admin")
    put_boutique(staff, "ann", 0)
    cases: List<(List<Text>, Int)> = [
      (List.filled_by(30, i => "{i}"), 201),
      (List.filled_by(31, i => "{i}"), 400),
      ([], 400),
      (["38", "38"], 400),
      ([""], 400),
      (["x".repeat(21)], 400),
    ]

    for (sizes, status) in cases {
      coat = json.object().put("name", "Coat").put("category", "coats").put("price", 1)
      expect staff.post("/showroom/styles", coat.put("sizes", sizes).finish()).status() == status
    }

    expect staff.get("/showroom/styles/{post_coat(staff)}").json_at("style.sizes") == `["one"]`
  })
}

test "a feed begins with the preview that ends last" with scenarios {
  with_server(() => {
    staff = log_in("admin")
    ann = open_boutique(staff, "ann", 0)
    coats = [2, 3, 1].map(hours => {
      coat = json.object().put("name", "Coat").put("category", "coats").put("price", 1)
      staff.post("/showroom/styles", coat.put("preview_hours", hours).finish()).text_at("id")
    })

    expect feed_of(ann) == [coats[1], coats[0], coats[2]]
  })
}

test "a preview ends on time when the next wave can't be saved, which then gets its full time"
    with scenarios {
  with_server(() => {
    staff = log_in("admin")
    (ann, bo) = (open_boutique(staff, "ann", 0), open_boutique(staff, "bo", 20))
    coat = post_coat(staff)
    set_disk_fault(:full)
    wait(3h)
    expect feed_of(ann).is_empty() and feed_of(bo).is_empty()

    set_disk_fault(:ok)
    expect becomes_true(2m, () => feed_of(bo) == [coat])
    wait(55m)
    expect feed_of(bo) == [coat]
  })
}

test "a withdrawn style leaves every feed for good" with scenarios {
  with_server(() => {
    staff = log_in("admin")
    (ann, bo) = (open_boutique(staff, "ann", 0), open_boutique(staff, "bo", 20))
    expect staff.post("/showroom/styles/{post_coat(staff)}/withdraw", "").status() == 204
    expect feed_of(ann).is_empty()
    wait(61m)
    expect feed_of(bo).is_empty()
  })
}

type NewRivalry = moves_in | gains_customers | is_named

test "a boutique that becomes a holder's rival leaves the wave, and has its turn later"
    with scenarios {
  cause = each(NewRivalry.all)
  with_server(() => {
    staff = log_in("admin")
    (ann, bo) = (open_boutique(staff, "ann", 0), open_boutique(staff, "bo", 50_000))
    put_customers(staff, "ann", ["zoe"])
    coats = [post_coat(staff), post_coat(staff)]
    expect feed_of(bo).size == 2

    match cause {
      :moves_in => put_boutique(staff, "bo", 20)
      :gains_customers => put_customers(staff, "bo", ["zoe"])
      :is_named => expect staff.put("/showroom/boutiques/ann/agreements/bo", "").status() == 204
    }

    expect feed_of(ann).size == 2 and feed_of(bo).is_empty()
    expect staff.get("/showroom/styles/{coats[0]}").json_at("cut_short") == `["bo"]`
    wait(61m)
    expect feed_of(ann).is_empty() and feed_of(bo).size == 2
  })
}

// ## Conversations

test "a reply opens a private conversation, which outlasts the preview" with scenarios {
  with_server(() => {
    staff = log_in("admin")
    (ann, bo) = (open_boutique(staff, "ann", 0), open_boutique(staff, "bo", 20))
    coat = post_coat(staff)
    with_ann = "/showroom/conversations/ann/{coat}/messages"
    expect staff.post(with_ann, `{"text":"Interested?"}`).status() == 404
    expect say(bo, coat, "Me too").body == say(bo, "no-such-style", "Me too").body
    expect say(ann, coat, "Does it come in green?").int_at("number") == 1

    wait(61m)
    expect staff.post(with_ann, `{"text":"It does."}`).status() == 201
    expect say(ann, coat, "Twelve, please.").status() == 201
    expect bo.get("/conversations/{coat}/messages").status() == 404
    wait(1s)
    expect say(bo, coat, "Is it wool?").int_at("number") == 1

    anns = ann.get("/conversations/{coat}/messages")
    expect anns.int_at("items.size") == 3 and anns.text_at("items.1.sender") == "showroom"
    expect anns.body == staff.get(with_ann).body
    expect bo.get("/conversations").int_at("items.size") == 1
    inbox = staff.get("/showroom/conversations")
    expect inbox.text_at("items.0.boutique") == "bo" and inbox.int_at("items.1.messages") == 3
  })
}

test "it's too late to open a conversation once the preview is over" with scenarios {
  with_server(() => {
    staff = log_in("admin")
    ann = open_boutique(staff, "ann", 0)
    coat = post_coat(staff)
    wait(61m)
    expect say(ann, coat, "Is it too late?").status() == 404
  })
}

// ## Exclusives

test "a confirmed exclusive keeps the style out of rivals' later waves, and nobody else's"
    with scenarios {
  with_server(() => {
    staff = log_in("admin")
    ann = open_boutique(staff, "ann", 0)
    for (id, meters) in [("bo", 20), ("cy", 9000), ("di", 9020)] { put_boutique(staff, id, meters) }
    coat = post_coat(staff)
    expect confirm_exclusive(staff, "ann", coat).status() == 404

    expect say(ann, coat, "Can we have it to ourselves?").status() == 201
    expect ann.get("/conversations").json_at("items.0.is_exclusive") == "false"
    for _ in 0..2 { expect confirm_exclusive(staff, "ann", coat).status() == 200 }
    expect ann.get("/conversations").json_at("items.0.is_exclusive") == "true"
    expect feed_of(ann) == [coat]

    wait(61m)
    expect holders(staff, coat) == ["di"]
    wait(1h)
    expect holders(staff, coat).is_empty()
    expect staff.get("/showroom/boutiques/bo/standing").int_at("recent_waits") == 1
  })
}

test "an exclusive that's confirmed late ends the rival's preview, and bars their own"
    with scenarios {
  with_server(() => {
    staff = log_in("admin")
    (ann, bo) = (open_boutique(staff, "ann", 0), open_boutique(staff, "bo", 20))
    coat = post_coat(staff)
    _ = say(ann, coat, "Ours, please.")
    wait(61m)
    _ = say(bo, coat, "No, ours.")
    expect confirm_exclusive(staff, "ann", coat).status() == 200
    expect feed_of(bo).is_empty()
    expect confirm_exclusive(staff, "bo", coat).text_at("error") == "rival_has_exclusive"
    expect bo.get("/conversations").json_at("items.0.is_exclusive") == "false"
  })
}

test "an exclusive also holds against a new rival, whichever of the two moves" with scenarios {
  (mover, meters) = each(("ann", 50_000), ("bo", 0))
  with_server(() => {
    staff = log_in("admin")
    (ann, bo) = (open_boutique(staff, "ann", 0), open_boutique(staff, "bo", 50_000))
    coat = post_coat(staff)
    _ = say(ann, coat, "Ours, please.")
    expect confirm_exclusive(staff, "ann", coat).status() == 200
    put_boutique(staff, mover, meters)
    expect feed_of(ann) == [coat] and feed_of(bo).is_empty()
    wait(61m)
    expect feed_of(bo).is_empty()
  })
}

test "two with exclusives who become rivals keep them, and neither gets the style" with scenarios {
  with_loden(street => {
    Street { staff, alba, como, loden, .. } = street
    for (id, buyer) in [("alba", alba), ("como", como)] {
      expect say(buyer, loden, "Ours, please.").status() == 201
      expect confirm_exclusive(staff, id, loden).status() == 200
    }

    expect place(alba, loden, `{"one":10}`).status() == 200
    ends = show_style(staff, loden).text_at("wave_ends")
    put_boutique(staff, "como", 40)
    parted = show_style(staff, loden)
    expect parted.json_at("holders") == "[]"
    for list in ["cut_short", "exclusives"] { expect parted.json_at(list) == `["alba","como"]` }
    expect is_refused(confirm_order(staff, "alba", loden), 409, "rival_has_exclusive")

    // The empty wave runs its full time.
    wait(47h)
    expect show_style(staff, loden).text_at("wave_ends") == ends
    wait(2h)
    ended = show_style(staff, loden)
    expect ended.json_at("wave_ends") == "null" and ended.int_at("wave") == 1
    expect ended.json_at("served") == "[]"
    for id in ["alba", "como"] {
      expect refused_second_look(staff, id, loden) == "rival_has_exclusive"
    }
  })
}
