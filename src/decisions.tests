// These run the real server, where staff decide on an order from a list that may be out of date.
// They say what staff must never be surprised by, and know nothing of how that's prevented.
import json
import random
import server/scenarios { Reply }
import ./scenes {
  cancel, confirm_order, correct, decline, log_in, open_boutique, place, post_coat, with_server,
}

// Staff go by the order as it was `age` changes ago, and may leave out what has a default.
type Step =
  | place
  | cancel
  | correct(is_mistyped: Bool)
  | confirm_order(age: Int, names_price: Bool)
  | decline(age: Int, names_status: Bool)

// Generated lists seldom get far enough, so these are drawn evenly. Most go by a fresh list.
fn draw_step(edit rng: random.Rng) -> Step {
  (age, flag) = (rng.below(2) * rng.below(4), rng.below(2) == 0)
  match rng.below(5) {
    0 => :place
    1 => :cancel
    2 => :correct(flag)
    3 => :confirm_order(age, flag)
    else => :decline(age, flag)
  }
}

fn as_it_was(versions: [Reply], age: Int) -> Reply { versions[max(versions.size - 1 - age, 0)] }

test "an order is only decided at the status and the price that staff mean" (seed: u64)
    with scenarios {
  set_time_limit(2m)
  with_server(() => {
    staff = log_in("admin")
    ann = open_boutique(staff, "ann", 0)
    coat = post_coat(staff)
    path = "/showroom/orders/ann/{coat}"
    var versions: List<Reply> = [place(ann, coat, `{"one":1}`)], price = 42_000
    var rng = random.new(seed)
    for _ in 0..400 {
      var declined_as: Text? = none, accepted_price: Int? = none
      match draw_step(edit rng) {
        :place => _ = place(ann, coat, `{"one":1}`, price)
        :cancel => _ = cancel(ann, coat)
        :correct(is_mistyped) => {
          price = if is_mistyped { 420 } else { 42_000 }
          body = json.object().put("name", "Coat").put("price", price)
          expect correct(staff, coat, body.finish()).status() == 200
        }
        :confirm_order(age, names_price) => {
          seen = as_it_was(versions, age)
          var body = json.object().put("revision", seen.int_at("revision"))
          if names_price { body = body.put("price", seen.int_at("details.price")) }
          accepted_price = if names_price { seen.int_at("details.price") } else { price }
          _ = staff.post("{path}/confirm", body.finish())
        }
        :decline(age, names_status) => {
          seen = as_it_was(versions, age)
          var body = json.object().put("revision", seen.int_at("revision"))
          if names_status { body = body.put("status", seen.text_at("status")) }
          declined_as = if names_status { seen.text_at("status") } else { "requested" }
          _ = staff.post("{path}/decline", body.finish())
        }
      }

      (was, order) = (as_it_was(versions, 0), ann.get("/orders/{coat}"))
      if order.body == was.body { continue }
      if was.text_at("status") == "confirmed" or order.text_at("status") == "declined" {
        expect declined_as == was.text_at("status")
      }

      if order.text_at("status") == "confirmed" { expect accepted_price == order.int_at("total") }
      versions.push(order)
    }
  })
}
