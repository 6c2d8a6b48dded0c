// These run the real server, where staff decide on an order from a list that may be out of date.
// They say what staff must never be surprised by, and know nothing of how that's prevented.
import json
import server/scenarios { Reply }
import ./main
import ./scenes { cancel, log_in, open_boutique, place, post_coat }

type Pick = Int where 0 <= it <= 3

// Staff go by the order as it was `age` changes ago, and may leave out what has a default.
type Step = place | cancel | confirm(age: Pick) | decline(age: Pick, names_status: Bool)

fn as_it_was(versions: [Reply], age: Int) -> Reply { versions[max(versions.size - 1 - age, 0)] }

test "an order is only declined in the status that staff say it has" (steps: [Step; 40])
    with scenarios {
  set_time_limit(2m)
  scenarios.run(main.main, settings: scenes.settings, () => {
    staff = log_in("admin")
    ann = open_boutique(staff, "ann", 0)
    coat = post_coat(staff)
    path = "/showroom/orders/ann/{coat}"
    var versions: List<Reply> = [place(ann, coat, `{"one":1}`)]
    for step in steps {
      var declined_as: Text? = none
      match step {
        :place => _ = place(ann, coat, `{"one":1}`)
        :cancel => _ = cancel(ann, coat)
        :confirm(age) => {
          body = json.object().put("revision", as_it_was(versions, age).int_at("revision"))
          _ = staff.post("{path}/confirm", body.finish())
        }
        :decline(age, names_status) => {
          seen = as_it_was(versions, age)
          var body = json.object().put("revision", seen.int_at("revision"))
          if names_status { body = body.put("status", seen.text_at("status")) }
          declined_as = if names_status { seen.text_at("status") } else { "requested" }
          _ = staff.post("{path}/decline", body.finish())
        }
      }

      (was, order) = (as_it_was(versions, 0), ann.get("/orders/{coat}"))
      if order.body == was.body { continue }
      if was.text_at("status") == "confirmed" or order.text_at("status") == "declined" {
        expect declined_as == was.text_at("status")
      }

      versions.push(order)
    }
  })
}
