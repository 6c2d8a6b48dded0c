// Runs the built server at its limits: 1,000 boutiques, 1,000 styles in preview, and the longest
// texts and lists. Tests of behavior, races and failures are in src/main.tests.
//
// It's run in an empty folder, with the program's path in PROGRAM and its address in URL.
import exec
import json { Json }
import settings
import web

data Session is Json { token: Text }
data Invitation is Json { code: Text }
data Posted is Json { id: Text, holders: List<Text> }
data Preview is Json { id: Text }
data Feed is Json { previews: List<Preview> }

const boutiques = 1000
const styles = 1000
const password = "a long password"

// Starts the server, and waits until it says that it's ready.
fn start() -> exec.Child {
  program = settings.program("PROGRAM") else panic("PROGRAM isn't set")
  options = exec.Start {
    output: :pipe,
    error: :inherit,
    env: [
      exec.Variable { name: "ADMIN_NAME", value: "admin" },
      exec.Variable { name: "ADMIN_PASSWORD", value: password },
    ],
    overrides: exec.any_environment(),
  }

  :started(server) = exec.start(program, options) else panic("the server didn't start")
  if Exec.stream(server, :output)?.next() is none { panic("the server didn't start") }
  server
}

fn log_in(name: Str) -> web.Client {
  url = settings.url("URL") else panic("URL isn't set")
  var api = web.Client { site: web.site(url) }
  login = json.object().put("name", name).put("password", password).finish()
  api.auth = web.bearer_from_secret(api.post_json<Session>("/login", login).token, url)
  api
}

fn code(number: Int) -> Text { number.zero_pad(40) }

// Boutiques in different towns are 11 km apart.
fn put_boutique(staff: web.Client, number: Int, town: Int) {
  profile = json.object()
    .put("name", "é".repeat(120))
    .put("latitude", F64(town) / 10.0 - 50.0)
    .put("longitude", 9.0)
    .put("categories", List.filled_by(50, i => code(i)))
    .finish()
  _ = staff.request("/showroom/boutiques/{code(number)}", web.Request {
    method: "PUT",
    body: :json(profile),
  })
}

fn put_customers(staff: web.Client, number: Int) {
  customers = List.filled_by(5000, i => "{number}-{i}".pad_start(254, 'x'))
  body = json.object().put("customers", customers).finish()
  _ = staff.request("/showroom/boutiques/{code(number)}/customers", web.Request {
    method: "PUT",
    body: :json(body),
  })
}

fn longest_style() -> Text {
  json.object()
    .put("name", "Coat")
    .put("description", "🧥".repeat(2000))
    .put("category", code(49))
    .put("price", 42_000)
    .finish()
}

fn post_style(staff: web.Client) -> Posted {
  staff.post_json<Posted>("/showroom/styles", longest_style())
}

fn correct_style(staff: web.Client, id: Str) {
  correction = json.object()
    .put("name", "🧥".repeat(120))
    .put("description", "🧥".repeat(2000))
    .put("image_url", "https://".pad_end(2000, 'x'))
    .put("price", Int.max_value())
    .finish()
  _ = staff.request("/showroom/styles/{id}", web.Request { method: "PUT", body: :json(correction) })
}

fn add_buyer(staff: web.Client, number: Int) -> web.Client {
  name = json.object().put("name", "buyer{number}").finish()
  invitation = staff.post_json<Invitation>("/showroom/boutiques/{code(number)}/buyers", name)
  form = json.object().put("code", invitation.code).put("password", password).finish()
  _ = staff.post("/join", :json(form))
  log_in("buyer{number}")
}

fn expect_feed(buyer: web.Client, size: Int) {
  if buyer.get_json<Feed>("/feed").previews.size != size { panic("a feed has the wrong size") }
}

fn expect_conflict(sent: web.SendResult) {
  if sent.status() != some(409) { panic("a limit wasn't enforced") }
}

// With the boutiques in pairs, each one in a first wave looks for its rival among 500 who wait.
fn deal_to_pairs(staff: web.Client) {
  for number in 0..boutiques { put_boutique(staff, number, town: number / 2) }
  for turn in 0..3 {
    posted = post_style(staff)
    if posted.holders != List.filled_by(boutiques / 2, town => code(town * 2 + turn % 2)) {
      panic("rivals didn't take turns")
    }

    _ = staff.post("/showroom/styles/{posted.id}/withdraw", :json("\{}"))
  }
}

fn main() {
  var server = start()
  staff = log_in("admin")
  deal_to_pairs(staff)
  for number in 0..boutiques { put_boutique(staff, number, town: number) }
  for number in 0..10 { put_customers(staff, number) }
  (ann, bo) = (add_buyer(staff, 0), add_buyer(staff, 1))

  var last = post_style(staff)
  for _ in 1..styles { last = post_style(staff) }
  if last.holders.size != boutiques { panic("a boutique with no rival had to wait") }
  correct_style(staff, last.id)
  expect_feed(bo, styles)

  extra = `{"name":"a","latitude":0,"longitude":0,"categories":[]}`
  expect_conflict(staff.send("/showroom/boutiques/extra", web.Request {
    method: "PUT",
    body: :json(extra),
  }))

  expect_conflict(staff.send("/showroom/styles", web.Request {
    method: "POST",
    body: :json(longest_style()),
  }))

  message = json.object().put("text", "🧥".repeat(2000)).finish()
  for _ in 0..1000 {
    _ = ann.post("/conversations/{last.id}/messages", :json(message))
  }

  expect_conflict(ann.send("/conversations/{last.id}/messages", web.Request {
    method: "POST",
    body: :json(message),
  }))

  _ = ann.get("/conversations/{last.id}/messages?limit=200")

  // The busiest buyer also replies to every other style on the same day.
  for preview in ann.get_json<Feed>("/feed").previews {
    if preview.id != last.id {
      _ = ann.post("/conversations/{preview.id}/messages", :json(message))
    }
  }

  // This one change rewrites every wave, and is really on the disk.
  put_boutique(staff, 1, town: 0)
  _ = exec.stop(server, :kill, 0s)
  server = start()
  expect_feed(ann, styles)
  expect_feed(bo, 0)

  if exec.stop(server, :term, 10s) is not :exited(0) { panic("the server didn't stop cleanly") }
}
