// These run the real server, where staff correct a style that they've posted.
import json
import server/scenarios { TestClient, anonymous, kill, start, wait }
import ./scenes {
  Shop, confirm_exclusive, correct, feed_of, holders, log_in, open_boutique, post_coat, say,
  standing_of, with_server,
}

const loden = `{"name": "Loden", "price": 42000}`

// Posts a coat at 4200, with a description and a picture, whose waves last an hour.
fn post_slip(staff: TestClient) -> Text {
  slip = json.object()
    .put("name", "Lodne")
    .put("description", "Boiled wool")
    .put("image_url", "https://example.com/loden.jpg")
    .put("category", "coats")
    .put("price", 4200)
    .put("preview_hours", 1)
    .put("sizes", ["38", "40"])
  staff.post("/showroom/styles", slip.finish()).text_at("id")
}

test "a correction shows at once, and costs nobody a turn" with scenarios {
  with_server(() => {
    staff = log_in("admin")
    (alba, brera) = (open_boutique(staff, "alba", 0), open_boutique(staff, "brera", 20))
    first = post_coat(staff)
    coat = post_slip(staff)
    expect say(brera, coat, "Twelve").status() == 201
    (until, messages) = (
      brera.get("/feed").text_at("previews.0.until"),
      brera.get("/conversations/{coat}/messages").body,
    )

    expect standing_of(staff, "alba") == (1, 1) and standing_of(staff, "brera") == (0, 1)

    wait(10m)
    reply = correct(staff, coat, loden)
    expect reply.status() == 200 and reply.body == staff.get("/showroom/styles/{coat}").body
    style = `{"name":"Loden","description":"","image_url":null,"category":"coats","price":42000,"preview_hours":1,"sizes":["38","40"]}`
    expect brera.get("/feed").json_at("previews")
      == "[\{\"id\":\"{coat}\",\"style\":{style},\"until\":\"{until}\"}]"
    expect brera.get("/conversations").text_at("items.0.style_name") == "Loden"
    expect brera.get("/conversations/{coat}/messages").body == messages
    expect feed_of(alba) == [first]
    expect standing_of(staff, "alba") == (1, 1) and standing_of(staff, "brera") == (0, 1)

    kill()
    start([])
    wait(51m)
    expect feed_of(alba) == [coat] and alba.get("/feed").json_at("previews.0.style") == style
    expect staff.get("/showroom/styles/{coat}").int_at("wave") == 2
  })
}

test "the running wave stays, and later ones go by the corrected price" with scenarios {
  with_server(() => {
    staff = log_in("admin")
    alba = open_boutique(staff, "alba", 0, Shop { max_price: 5000 })
    _ = open_boutique(staff, "brera", 20, Shop { max_price: 5000 })
    como = open_boutique(staff, "como", 50_000, Shop { min_price: 10_000 })
    coat = post_slip(staff)
    expect holders(staff, coat) == ["alba"]
    until = alba.get("/feed").text_at("previews.0.until")

    wait(10m)
    expect correct(staff, coat, loden).status() == 200
    expect alba.get("/feed").text_at("previews.0.until") == until and feed_of(como).is_empty()

    wait(51m)
    expect holders(staff, coat) == ["como"]
    wait(1h)
    shown = staff.get("/showroom/styles/{coat}")
    expect shown.int_at("wave") == 2 and shown.json_at("wave_ends") == "null"
    expect standing_of(staff, "como") == (0, 0) and standing_of(staff, "brera") == (1, 0)
  })
}

test "a price that suits nobody is accepted, and leaves an exclusive as it was" with scenarios {
  with_server(() => {
    staff = log_in("admin")
    alba = open_boutique(staff, "alba", 0, Shop { max_price: 5000 })
    coat = post_slip(staff)
    expect say(alba, coat, "Ours, please").status() == 201
    expect confirm_exclusive(staff, "alba", coat).status() == 200

    full = `{"name":"Loden","price":42000,"description":"Felt","image_url":"https://example.com/b"}`
    reply = correct(staff, coat, full)
    expect reply.json_at("holders") == `["alba"]` and reply.json_at("exclusives") == `["alba"]`
    expect reply.text_at("style.description") == "Felt"
    expect reply.text_at("style.image_url") == "https://example.com/b"
  })
}

test "a style that's withdrawn or has ended may be corrected, and isn't dealt again"
    with scenarios {
  is_withdrawn = each(true, false)
  with_server(() => {
    staff = log_in("admin")
    buyers = [
      open_boutique(staff, "alba", 0),
      open_boutique(staff, "brera", 20),
      open_boutique(staff, "como", 50_000, Shop { min_price: 10_000 }),
    ]

    coat = post_slip(staff)
    if is_withdrawn {
      expect staff.post("/showroom/styles/{coat}/withdraw", "").status() == 204
    } else {
      wait(3h)
    }

    reply = correct(staff, coat, loden)
    expect reply.status() == 200 and reply.text_at("style.name") == "Loden"
    expect reply.json_at("holders") == "[]" and reply.json_at("wave_ends") == "null"
    for _ in 0..3 {
      expect buyers.all(buyer => feed_of(buyer).is_empty())
      wait(40m)
    }
  })
}

test "a correction that's refused changes nothing" with scenarios {
  with_server(() => {
    staff = log_in("admin")
    alba = open_boutique(staff, "alba", 0)
    coat = post_slip(staff)
    posted = staff.get("/showroom/styles/{coat}").body
    too_long = json.object().put("name", "a").put("price", 1).put("description", "a".repeat(2001))
    for body in [
      `{"name":"Loden","price":42000,"category":"coats"}`,
      `{"name":"Loden","price":42000,"preview_hours":1}`,
      `{"name":"Loden","price":42000,"sizes":["38","40"]}`,
      `{"name":"","price":42000}`,
      `{"name":"Loden","price":-1}`,
      `{"name":"Loden"}`,
      `{"price":42000}`,
      `{"name":"Loden","price":42000,"image_url":"http://example.com/loden.jpg"}`,
      too_long.finish(),
    ] {
      expect correct(staff, coat, body).status() == 400
      expect staff.get("/showroom/styles/{coat}").body == posted
    }

    for (caller, id, status) in [
      (staff, "unknown", 404),
      (alba, coat, 403),
      (anonymous(), coat, 401),
    ] {
      expect correct(caller, id, loden).status() == status
      expect staff.get("/showroom/styles/{coat}").body == posted
    }
  })
}
