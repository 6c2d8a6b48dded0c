// Helpers for the tests that run the real server, on a simulated network, disk and clock.
import json
import server/scenarios { Reply, TestClient, anonymous, as_user, start }
import ./main

// ## Starting the server

pub fn admin_settings(name: Str) -> List<Text> {
  ["ADMIN_NAME={name}", "ADMIN_PASSWORD={name} password"]
}

pub fn with_admin(name: Str, scene: fn()) {
  scenarios.run(main.main, settings: admin_settings(name), scene)
}

pub fn with_server(scene: fn()) { with_admin("admin", scene) }

pub fn restart_with_admin(name: Str) { start(admin_settings(name)) }

// Alba and Brera are rivals, and Como is nobody's. Loden's first wave is Alba and Como, and its
// second is Brera.
pub data Street {
  staff: TestClient,
  alba: TestClient,
  brera: TestClient,
  como: TestClient,
  loden: Text,
}

// Whatever isn't given is left out of the post, so by default a wave lasts 48 hours.
pub fn with_loden(preview_hours: Int? = none, sizes: [Str] = [], scene: fn(Street)) {
  with_server(() => {
    staff = log_in("admin")
    (alba, brera) = (open_boutique(staff, "alba", 0), open_boutique(staff, "brera", 20))
    como = open_boutique(staff, "como", 50_000)
    var style = json.object().put("name", "Loden").put("category", "coats").put("price", 42_000)
    if preview_hours is some(hours) { style = style.put("preview_hours", hours) }
    if not sizes.is_empty() { style = style.put("sizes", sizes) }
    loden = staff.post("/showroom/styles", style.finish()).text_at("id")
    scene(Street { staff, alba, brera, como, loden })
  })
}

pub fn is_refused(reply: Reply, status: Int, code: Str) -> Bool {
  reply.status() == status and reply.text_at("error") == code
}

// ## People

pub fn try_login(name: Str) -> Reply {
  login = json.object().put("name", name).put("password", "{name} password").finish()
  anonymous().post("/login", login)
}

pub fn log_in(name: Str) -> TestClient { as_user(name).with_login(try_login(name)) }

pub fn invite(staff: TestClient, path: Str, name: Str) -> Reply {
  staff.post(path, json.object().put("name", name).finish())
}

pub fn join(name: Str, invitation: Reply) -> Reply {
  join_by_code(name, invitation.text_at("code"))
}

pub fn join_by_code(name: Str, code: Str) -> Reply {
  form = json.object().put("code", code).put("password", "{name} password")
  anonymous().post("/join", form.finish())
}

// Invites someone, who joins and logs in.
pub fn add_person(staff: TestClient, path: Str, name: Str) -> TestClient {
  expect join(name, invite(staff, path, name)).status() == 204
  log_in(name)
}

pub fn id_of(name: Str) -> Text { try_login(name).text_at("id") }

pub fn remove(caller: TestClient, id: Str) -> Reply { caller.delete("/showroom/people/{id}") }

// Each name in the list of people, with its `invited_by` and `inviter_removed`.
pub fn inviters(staff: TestClient) -> Map<Text, (Text?, Bool)> {
  page = staff.get("/showroom/people")
  Map.of_pairs(List.filled_by(page.int_at("items.size"), i => {
    invited_by = json.decode<Text?>(page.json_at("items.{i}.invited_by"))
    inviter_removed = json.decode<Bool>(page.json_at("items.{i}.inviter_removed"))
    (page.text_at("items.{i}.name"), (invited_by, inviter_removed))
  }))
}

// ## Boutiques

// What a test may vary in a profile. A none is left out, so the server's default applies.
pub data Shop {
  categories: List<Text> = ["coats"],
  radius_m: Int? = none,
  min_price: Int? = none,
  max_price: Int? = none,
}

// A boutique that stands `meters` along one long street, which runs north.
pub fn profile_at(name: Str, meters: Int, shop: Shop = Shop {}) -> Text {
  var profile = json.object()
    .put("name", "Chez {name}")
    .put("latitude", 45.0 + F64(meters) / 111_195.0)
    .put("longitude", 9.0)
    .put("categories", shop.categories)
  if shop.radius_m is some(radius) { profile = profile.put("radius_m", radius) }
  if shop.min_price is some(price) { profile = profile.put("min_price", price) }
  if shop.max_price is some(price) { profile = profile.put("max_price", price) }
  profile.finish()
}

pub fn put_boutique(staff: TestClient, id: Str, meters: Int, shop: Shop = Shop {}) {
  expect staff.put("/showroom/boutiques/{id}", profile_at(id, meters, shop)).status() == 200
}

// Adds a boutique and a buyer of the same name, and returns the buyer.
pub fn open_boutique(staff: TestClient, id: Str, meters: Int, shop: Shop = Shop {}) -> TestClient {
  put_boutique(staff, id, meters, shop)
  add_person(staff, "/showroom/boutiques/{id}/buyers", id)
}

pub fn put_customers(staff: TestClient, id: Str, customers: [Text]) {
  body = json.object().put("customers", customers).finish()
  expect staff.put("/showroom/boutiques/{id}/customers", body).status() == 204
}

// A boutique's recent waits, and its first looks this season.
pub fn standing_of(staff: TestClient, id: Str) -> (Int, Int) {
  standing = staff.get("/showroom/boutiques/{id}/standing")
  (standing.int_at("recent_waits"), standing.int_at("first_looks_this_season"))
}

pub fn waits_of(staff: TestClient, id: Str) -> Text {
  staff.get("/showroom/boutiques/{id}/standing").json_at("waits_by_category")
}

// ## Styles

// Posts a style whose waves last an hour, and returns its id.
pub fn post_coat(staff: TestClient) -> Text {
  coat = `{"name":"Loden coat","category":"coats","price":42000,"preview_hours":1}`
  staff.post("/showroom/styles", coat).text_at("id")
}

// Posts a style, and returns its first wave, such as "alba duomo".
pub fn first_wave_of(staff: TestClient, category: Str, price: Int = 42_000) -> Text {
  style = json.object().put("name", "Style").put("category", category).put("price", price).finish()
  holders(staff, staff.post("/showroom/styles", style).text_at("id")).join(" ")
}

pub fn show_style(staff: TestClient, style: Str) -> Reply { staff.get("/showroom/styles/{style}") }

pub fn withdraw(staff: TestClient, style: Str) {
  expect staff.post("/showroom/styles/{style}/withdraw", "").status() == 204
}

pub fn holders(staff: TestClient, style: Str) -> List<Text> {
  json.decode<List<Text>>(show_style(staff, style).json_at("holders"))
}

// The ids of the styles in a buyer's feed.
pub fn feed_of(buyer: TestClient) -> List<Text> {
  feed = buyer.get("/feed")
  List.filled_by(feed.int_at("previews.size"), i => feed.text_at("previews.{i}.id"))
}

pub fn correct(caller: TestClient, style: Str, body: Str) -> Reply {
  caller.put("/showroom/styles/{style}", body)
}

pub fn second_look(caller: TestClient, boutique: Str, style: Str) -> Reply {
  body = json.object().put("boutique", boutique).finish()
  caller.post("/showroom/styles/{style}/second-look", body)
}

// Asks for a second look that gets 409 and changes nothing, and returns its code.
pub fn refused_second_look(staff: TestClient, boutique: Str, style: Str) -> Text {
  before = show_style(staff, style)
  reply = second_look(staff, boutique, style)
  expect reply.status() == 409 and show_style(staff, style).body == before.body
  reply.text_at("error")
}

// ## Conversations

// Sends a buyer's message.
pub fn say(buyer: TestClient, style: Str, text: Str) -> Reply {
  buyer.post("/conversations/{style}/messages", json.object().put("text", text).finish())
}

// Sends staff's message.
pub fn answer(staff: TestClient, boutique: Str, style: Str, text: Str) -> Reply {
  message = json.object().put("text", text).finish()
  staff.post("/showroom/conversations/{boutique}/{style}/messages", message)
}

pub fn confirm_exclusive(staff: TestClient, boutique: Str, style: Str) -> Reply {
  staff.put("/showroom/conversations/{boutique}/{style}/exclusive", "")
}

// ## Orders

// Places a buyer's order, by default at the price that `post_coat` gives.
pub fn place(buyer: TestClient, style: Str, quantities: Str, price: Int = 42_000) -> Reply {
  buyer.put("/orders/{style}", "\{\"price\":{price},\"quantities\":{quantities}}")
}

pub fn cancel(buyer: TestClient, style: Str) -> Reply { buyer.post("/orders/{style}/cancel", "") }

// Confirms an order, or just `part` of it.
pub fn confirm_order(
  staff: TestClient,
  boutique: Str,
  style: Str,
  revision: Int = 1,
  part: Str = "",
  price: Int? = none,
) -> Reply {
  quantities = if part.is_empty() { "" } else { ",\"quantities\":{part}" }
  named = if price is some(accepted) { ",\"price\":{accepted}" } else { "" }
  staff.post(
    "/showroom/orders/{boutique}/{style}/confirm",
    "\{\"revision\":{revision}{quantities}{named}}",
  )
}

pub fn decline(
  staff: TestClient,
  boutique: Str,
  style: Str,
  revision: Int = 1,
  status: Str? = none,
) -> Reply {
  var body = json.object().put("revision", revision)
  if status is some(seen) { body = body.put("status", seen) }
  staff.post("/showroom/orders/{boutique}/{style}/decline", body.finish())
}

pub fn set_run(staff: TestClient, style: Str, units: Int) -> Reply {
  staff.put("/showroom/styles/{style}/run", json.object().put("units", units).finish())
}

pub fn totals(staff: TestClient, style: Str) -> Reply {
  staff.get("/showroom/styles/{style}/totals")
}
