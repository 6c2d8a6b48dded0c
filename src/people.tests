// These run the real server, where people are invited, join and are removed.
import json
import server/scenarios { Reply, TestClient, anonymous, start }
import ./main
import ./scenes { log_in }

fn with_server(scene: fn()) { scenarios.run(main.main, settings: scenes.settings, scene) }

fn admin_settings(name: Str) -> List<Text> {
  ["ADMIN_NAME={name}", "ADMIN_PASSWORD={name} password"]
}

fn restart_with_admin(name: Str) { start(admin_settings(name)) }

fn try_login(name: Str) -> Reply {
  login = json.object().put("name", name).put("password", "{name} password").finish()
  anonymous().post("/login", login)
}

fn id_of(name: Str) -> Text { try_login(name).text_at("id") }

fn remove(caller: TestClient, id: Str) -> Reply { caller.delete("/showroom/people/{id}") }

fn is_outranked(reply: Reply) -> Bool {
  reply.status() == 403 and reply.text_at("error") == "outranked"
}

test "a new admin removes the old one, who stays out" with scenarios {
  with_server(() => {
    (admin, admin_id) = (log_in("admin"), id_of("admin"))
    restart_with_admin("boss")
    (boss, boss_id) = (log_in("boss"), id_of("boss"))
    expect is_outranked(remove(admin, boss_id)) and is_outranked(remove(boss, boss_id))

    expect remove(boss, admin_id).status() == 204
    expect admin.get("/showroom/conversations").status() == 401
    expect try_login("admin").status() == 401

    for name in ["admin", "ADMIN"] {
      restart_with_admin(name)
      expect try_login(name).status() == 401
    }
  })
}

test "admins rank by when they were first added" with scenarios {
  scenarios.run(main.main, settings: admin_settings("first"), () => {
    for name in ["second", "third", "first"] { restart_with_admin(name) }
    (first, second, third) = (log_in("first"), log_in("second"), log_in("third"))
    for name in ["second", "third"] { expect is_outranked(remove(first, id_of(name))) }
    expect is_outranked(remove(second, id_of("third")))

    expect remove(second, id_of("first")).status() == 204
    expect remove(third, id_of("second")).status() == 204
  })
}
