// These try every route, including any that's added later, to find what one boutique can learn of
// another, or do to it.
import json
import server/access_test { Customer }
import server/request_search
import server/scenarios { anonymous, checkpoint, wait }
import server/two_worlds
import ./main
import ./scenes {
  add_person, confirm, feed_of, invite, join, log_in, open_boutique, post_coat, put_boutique,
  put_customers, say,
}

fn with_server(scene: fn()) { scenarios.run(main.main, settings: scenes.settings, scene) }

// A boutique that has a preview, a conversation and an exclusive. It carries a category of its
// own, so that its style is in nobody else's feed.
fn set_up_customer(name: Str) -> Customer {
  staff = log_in("admin")
  profile = scenes.profile_at(name, 0).replace("coats", name)
  expect staff.put("/showroom/boutiques/{name}", profile).status() == 200
  buyer = add_person(staff, "/showroom/boutiques/{name}/buyers", name)
  put_customers(staff, name, ["{name}'s customer"])
  put_boutique(staff, "{name}-rival", 0)
  agreement = "/showroom/boutiques/{name}/agreements/{name}-rival"
  expect staff.put(agreement, "").status() == 204 and staff.delete(agreement).status() == 204

  style = json.object().put("name", "Coat for {name}").put("category", name).put("price", 100)
  coat = staff.post("/showroom/styles", style.finish()).text_at("id")
  expect say(buyer, coat, "{name} would like twelve").status() == 201
  expect staff.post("/showroom/conversations/{name}/{coat}/messages", `{"text":"Yes"}`).status()
    == 201
  expect confirm(staff, name, coat).status() == 200

  invitation = invite(staff, "/showroom/boutiques/{name}/buyers", "{name}2")
  expect join("{name}2", invitation).status() == 204
  removal = staff.new_request("DELETE", "/showroom/people/{invitation.text_at("id")}", "")
  Customer {
    people: [buyer],
    staff: [staff],
    staff_only: ["/showroom/*"],
    leavers: [(log_in("{name}2"), removal)],
  }
}

test "each route keeps boutiques apart" with scenarios {
  set_time_limit(5m)
  access_test.run(with_server, set_up_customer, [:shared_input("POST /join", "code")])
}

test "no sequence of requests breaks a rule" (seed: request_search.Seed) with scenarios {
  request_search.run(with_server, seed, set_up_customer)
}

test "nobody else can tell that Ann replied, even in the same wave" with scenarios {
  set_time_limit(5m)
  two_worlds.run(with_server, worlds => {
    staff = log_in("admin")
    (ann, bo) = (open_boutique(staff, "ann", 0), open_boutique(staff, "bo", 20))
    cy = open_boutique(staff, "cy", 9000)
    coat = post_coat(staff)
    _ = worlds.secretly(
      owner: ann,
      outsiders: [bo, cy, anonymous()],
      () => say(ann, coat, "Twelve"),
    )
    expect say(cy, coat, "Six").status() == 201
  })
}

test "a buyer can't tell who their rival is" with scenarios {
  set_time_limit(5m)
  two_worlds.run(with_server, worlds => {
    staff = log_in("admin")
    zed = open_boutique(staff, "zed", 0)
    _ = worlds.secretly_either(
      owner: staff,
      outsiders: [zed, anonymous()],
      () => staff.put("/showroom/boutiques/ann", scenes.profile_at("ann", 20)),
      () => staff.put("/showroom/boutiques/bo", scenes.profile_at("bo", 500)),
    )

    coat = post_coat(staff)
    expect feed_of(zed).is_empty()
    wait(61m)
    expect say(zed, coat, "Six").status() == 201
  })
}

test "a reply's text isn't logged" with scenarios {
  with_server(() => {
    staff = log_in("admin")
    ann = open_boutique(staff, "ann", 0)
    since = checkpoint()
    expect say(ann, post_coat(staff), "Twelve in green").status() == 201
    expect say(ann, "no-such-style", "Twelve in green").status() == 404
    expect since.places_reached("Twelve in green").is_empty()
  })
}
