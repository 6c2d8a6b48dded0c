// Runs the built server at its limits: 1,000 boutiques, 1,000 styles in preview, and the longest
// texts, lists and orders. Behavior is tested in src/*.tests, and races and failures in
// src/faults.tests.
//
// It's run in an empty folder, with the program's path in PROGRAM and its address in URL.
import exec
import json { Json }
import settings
import web

data Session is Json { token: Text }
data Invitation is Json { code: Text }
data Posted is Json { id: Text, holders: List<Text> }
data Preview is Json { id: Text }
data Feed is Json { previews: List<Preview> }
data Standing is Json { waits_by_category: Map<Text, Int> }
data Sum is Json { units: Int }
data Totals is Json { requested: Sum, confirmed: Sum }

const boutiques = 1000
const styles = 1000
const password = "a long password"

// Starts the server, and waits until it says that it's ready.
fn start() -> exec.Child {
  program = settings.program("PROGRAM") else panic("PROGRAM isn't set")
  options = exec.Start {
    output: :pipe,
    error: :inherit,
    env: [
      exec.Variable { name: "ADMIN_NAME", value: "admin" },
      exec.Variable { name: "ADMIN_PASSWORD", value: password },
    ],
    overrides: exec.any_environment(),
  }

  :started(server) = exec.start(program, options) else panic("the server didn't start")
  if Exec.stream(server, :output)?.next() is none { panic("the server didn't start") }
  server
}

fn log_in(name: Str) -> web.Client {
  url = settings.url("URL") else panic("URL isn't set")
  var api = web.Client { site: web.site(url) }
  login = json.object().put("name", name).put("password", password).finish()
  api.auth = web.bearer_from_secret(api.post_json<Session>("/login", login).token, url)
  api
}

fn code(number: Int) -> Text { number.zero_pad(40) }

// Boutiques in different towns are 11 km apart.
fn put_boutique(staff: web.Client, number: Int, town: Int) {
  profile = json.object()
    .put("name", "é".repeat(120))
    .put("latitude", F64(town) / 10.0 - 50.0)
    .put("longitude", 9.0)
    .put("categories", List.filled_by(50, i => code(i)))
    .finish()
  _ = staff.request("/showroom/boutiques/{code(number)}", web.Request {
    method: "PUT",
    body: :json(profile),
  })
}

fn put_customers(staff: web.Client, number: Int) {
  customers = List.filled_by(5000, i => "{number}-{i}".pad_start(254, 'x'))
  body = json.object().put("customers", customers).finish()
  _ = staff.request("/showroom/boutiques/{code(number)}/customers", web.Request {
    method: "PUT",
    body: :json(body),
  })
}

fn size_label(number: Int) -> Text { "🧥".repeat(18) + number.zero_pad(2) }

fn longest_style(category: Int = 49) -> Text {
  json.object()
    .put("name", "Coat")
    .put("description", "🧥".repeat(2000))
    .put("category", code(category))
    .put("price", 42_000)
    .put("sizes", List.filled_by(30, i => size_label(i)))
    .finish()
}

fn post_style(staff: web.Client, category: Int = 49) -> Posted {
  staff.post_json<Posted>("/showroom/styles", longest_style(category))
}

fn correct_style(staff: web.Client, id: Str) {
  correction = json.object()
    .put("name", "🧥".repeat(120))
    .put("description", "🧥".repeat(2000))
    .put("image_url", "https://".pad_end(2000, 'x'))
    .put("price", Int.max_value())
    .finish()
  put_json(staff, "/showroom/styles/{id}", correction)
}

// No wave ends while this runs, so a second look can only find the boutique still previewing.
fn look_again(staff: web.Client, style: Posted) {
  body = json.object().put("boutique", code(0)).finish()
  given = staff.post_json<Posted>("/showroom/styles/{style.id}/second-look", body)
  if given.holders != style.holders { panic("a second look changed a first wave") }
}

fn add_buyer(staff: web.Client, number: Int) -> web.Client {
  name = json.object().put("name", "buyer{number}").finish()
  invitation = staff.post_json<Invitation>("/showroom/boutiques/{code(number)}/buyers", name)
  form = json.object().put("code", invitation.code).put("password", password).finish()
  _ = staff.post("/join", :json(form))
  log_in("buyer{number}")
}

fn expect_feed(buyer: web.Client, size: Int) {
  if buyer.get_json<Feed>("/feed").previews.size != size { panic("a feed has the wrong size") }
}

fn expect_conflict(sent: web.SendResult) {
  if sent.status() != some(409) { panic("a limit wasn't enforced") }
}

// With the boutiques in pairs, each one in a first wave looks for its rival among 500 who wait.
// Three styles are posted in each of 50 categories, which fills every standing.
fn deal_to_pairs(staff: web.Client) {
  for number in 0..boutiques { put_boutique(staff, number, town: number / 2) }
  for turn in 0..3 {
    for category in 0..50 {
      posted = post_style(staff, category)
      first = (turn + category) % 2
      if posted.holders != List.filled_by(boutiques / 2, town => code(town * 2 + first)) {
        panic("rivals didn't take turns")
      }

      _ = staff.post("/showroom/styles/{posted.id}/withdraw", :json("\{}"))
    }
  }

  waits = staff.get_json<Standing>("/showroom/boutiques/{code(0)}/standing").waits_by_category
  if waits != Map.of(List.filled_by(50, i => i), i => (code(i), i % 2)) {
    panic("a standing is wrong")
  }
}

fn put_json(caller: web.Client, path: Url, body: Str) {
  _ = caller.request(path, web.Request { method: "PUT", body: :json(body) })
}

// 10,000 units in each of 30 sizes.
fn place_largest_order(buyer: web.Client, style: Str) {
  quantities = Map.of(List.filled_by(30, i => i), i => (size_label(i), 10_000))
  order = json.object().put("price", 42_000).put("quantities", quantities).finish()
  put_json(buyer, "/orders/{style}", order)
}

fn confirmation() -> web.Request {
  web.Request { method: "POST", body: :json(`{"revision":1}`) }
}

fn main() {
  var server = start()
  staff = log_in("admin")
  deal_to_pairs(staff)
  for number in 0..boutiques { put_boutique(staff, number, town: number) }
  for number in 0..10 { put_customers(staff, number) }
  (ann, bo) = (add_buyer(staff, 0), add_buyer(staff, 1))

  var last = post_style(staff)
  for _ in 1..styles { last = post_style(staff) }
  if last.holders.size != boutiques { panic("a boutique with no rival had to wait") }
  correct_style(staff, last.id)
  look_again(staff, last)
  expect_feed(bo, styles)

  extra = `{"name":"a","latitude":0,"longitude":0,"categories":[]}`
  expect_conflict(staff.send("/showroom/boutiques/extra", web.Request {
    method: "PUT",
    body: :json(extra),
  }))

  expect_conflict(staff.send("/showroom/styles", web.Request {
    method: "POST",
    body: :json(longest_style()),
  }))

  message = json.object().put("text", "🧥".repeat(2000)).finish()
  for _ in 0..1000 {
    _ = ann.post("/conversations/{last.id}/messages", :json(message))
  }

  expect_conflict(ann.send("/conversations/{last.id}/messages", web.Request {
    method: "POST",
    body: :json(message),
  }))

  _ = ann.get("/conversations/{last.id}/messages?limit=200")

  // The busiest buyer also replies to every other style on the same day.
  for preview in ann.get_json<Feed>("/feed").previews {
    if preview.id != last.id {
      _ = ann.post("/conversations/{preview.id}/messages", :json(message))
    }
  }

  // Two boutiques order every style whose price allows it, and one order takes a whole run.
  ordered = ann.get_json<Feed>("/feed").previews.map(it => it.id).filter(id => id != last.id)
  for style in ordered {
    place_largest_order(ann, style)
    place_largest_order(bo, style)
  }

  put_json(staff, "/showroom/styles/{ordered[0]}/run", `{"units":300000}`)
  _ = staff.request("/showroom/orders/{code(0)}/{ordered[0]}/confirm", confirmation())

  // Another is confirmed at its old price after a correction, and then declined.
  correct_style(staff, ordered[1])
  expect_conflict(staff.send("/showroom/orders/{code(0)}/{ordered[1]}/confirm", confirmation()))
  _ = staff.post(
    "/showroom/orders/{code(0)}/{ordered[1]}/confirm",
    :json(`{"revision":1,"price":42000}`),
  )
  _ = staff.post(
    "/showroom/orders/{code(0)}/{ordered[1]}/decline",
    :json(`{"revision":1,"status":"confirmed"}`),
  )

  _ = ann.get("/orders?limit=200")
  _ = staff.get("/showroom/orders?limit=200&status=requested")

  // This one change rewrites every wave, and is really on the disk.
  put_boutique(staff, 1, town: 0)
  _ = exec.stop(server, :kill, 0s)
  server = start()
  expect_feed(ann, styles)
  expect_feed(bo, 0)
  expect_conflict(staff.send("/showroom/orders/{code(1)}/{ordered[0]}/confirm", confirmation()))
  totals = staff.get_json<Totals>("/showroom/styles/{ordered[0]}/totals")
  if (totals.requested.units, totals.confirmed.units) != (300_000, 300_000) {
    panic("the totals are wrong")
  }

  if exec.stop(server, :term, 10s) is not :exited(0) { panic("the server didn't stop cleanly") }
}
