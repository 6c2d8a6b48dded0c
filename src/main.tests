// These tests run the real server on a simulated network, disk and clock.
import server/scenarios { anonymous, stored_rows }
import ./scenes { log_in, profile_at, put_boutique }

fn with_server(scene: fn()) { scenarios.run(main, settings: scenes.settings, scene) }

test "only staff can save a boutique" with scenarios {
  with_server(() => {
    expect anonymous().put("/showroom/boutiques/ann", profile_at("ann", 0)).status() == 401
    saved = log_in("admin").put("/showroom/boutiques/ann", profile_at("ann", 0))
    expect saved.text_at("profile.name") == "Chez ann" and saved.int_at("profile.radius_m") == 1000
  })
}

test "a profile that makes no sense is refused" with scenarios {
  with_server(() => {
    staff = log_in("admin")
    for body in [
      `{"name":" ","latitude":0,"longitude":0,"categories":[]}`,
      `{"name":"a","latitude":91,"longitude":0,"categories":[]}`,
      `{"name":"a","latitude":0,"longitude":-181,"categories":[]}`,
      `{"name":"a","latitude":0,"longitude":0,"categories":["Coats"]}`,
      `{"name":"a","latitude":0,"longitude":0,"categories":[],"radius_m":-1}`,
      `{"name":"a","latitude":0,"longitude":0,"categories":[],"min_price":2,"max_price":1}`,
    ] {
      expect staff.put("/showroom/boutiques/ann", body).status() == 400
    }
  })
}
