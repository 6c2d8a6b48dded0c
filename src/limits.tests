// The largest changes that the limits allow. test/run.stet can't make those that need hours to
// pass.
import bytes
import server/saved_state
import server/scenarios { wait }
import ./boutique { Profile }
import ./main
import ./rotation { Rotation, fullest }
import ./scenes {
  Shop, add_person, admin_settings, confirm_exclusive, holders, log_in, post_coat, put_boutique,
  say, second_look,
}
import ./showroom { Showroom, max_boutiques, max_running }
import ./state { store_options }
import ./style { Style }
import ./wave_model { answer_to }

fn shop_id(number: Int) -> Text { number.zero_pad(40) }

// It has room for a hundredth of the largest change, so that ten styles stand for 1,000.
fn small_server() -> u8 {
  max_change_bytes = store_options.max_change_bytes / 100
  main.serve(saved_state.Options { ..store_options, max_change_bytes }) catch _ { return 1 }
  0
}

test "new rivals are parted in every wave, after 999 boutiques have been cut short" with scenarios {
  set_time_limit(5m)
  scenarios.run(small_server, settings: admin_settings("admin"), () => {
    staff = log_in("admin")
    for number in 0..1000 {
      put_boutique(staff, shop_id(number), number * 100, Shop { radius_m: 0 })
    }

    ann = add_person(staff, "/showroom/boutiques/{shop_id(0)}/buyers", "ann")
    coats = List.filled_by(10, _ => post_coat(staff))
    for coat in coats {
      expect say(ann, coat, "Ours").status() == 201
      expect confirm_exclusive(staff, shop_id(0), coat).status() == 200
    }

    // Ann's radius takes in everyone for a moment, so they all have to wait for the second wave.
    for radius_m in [200_000, 0] { put_boutique(staff, shop_id(0), 0, Shop { radius_m }) }
    wait(61m)
    expect coats.all(coat => holders(staff, coat).size == 999)

    put_boutique(staff, shop_id(2), 100, Shop { radius_m: 0 })
    expect coats.all(coat => not holders(staff, coat).has(shop_id(2)))
  })
}

test "a second look is given among 1,000 boutiques, in a wave of 500 and after it" with scenarios {
  set_time_limit(5m)
  scenarios.run(small_server, settings: admin_settings("admin"), () => {
    // They stand in pairs, apart from the first and the last, who are nobody's rivals.
    staff = log_in("admin")
    put_boutique(staff, shop_id(0), 0, Shop { radius_m: 10 })
    missed = post_coat(staff)
    wait(61m)
    for number in 1..1000 {
      put_boutique(staff, shop_id(number), (number + 1) / 2 * 100, Shop { radius_m: 10 })
    }

    coat = post_coat(staff)

    // All but the first missed that style, and the second of each pair has just had to wait.
    expect second_look(staff, shop_id(997), missed).text_at("error") == "rival_is_waiting"
    expect second_look(staff, shop_id(998), missed).int_at("holders.size") == 1
    wait(61m)
    expect second_look(staff, shop_id(0), coat).int_at("holders.size") == 500
    expect second_look(staff, shop_id(1), coat).text_at("error") == "rival_has_preview"
    wait(1h)
    given = second_look(staff, shop_id(1), coat)
    expect given.int_at("holders.size") == 1 and given.int_at("served.size") == 1000
  })
}

data SavedRow { style: Text, rotation: Rotation }

test "every running wave fits in one change, however full its lists are" {
  ids = List.filled_by(max_boutiques, number => shop_id(number))

  // The edited boutique and its customers take well under a megabyte more.
  var row = List<u8>()
  bytes.write_row(SavedRow { style: "0".repeat(32), rotation: fullest(ids) }, edit row)
  expect row.size * max_running + 1_000_000 <= store_options.max_change_bytes
}

test "a second look can't start a wave while 1,000 styles are in preview, but can join one" {
  var showroom = Showroom.new()
  now = Moment.from_seconds(1_800_000_000)
  shop = Profile { name: "Shop", latitude: 0.0, longitude: 0.0, categories: ["coats"] }
  showroom.set_profile("0", shop)
  coat = Style { name: "Coat", category: "coats", price: 1 }
  showroom.post_style("ended", coat, now)
  showroom.advance("ended", now)
  for number in 0..1000 { showroom.post_style("{number}", coat, now) }
  expect answer_to(() => showroom.give_second_look("ended", "0", now)) == "too_many_styles"

  showroom.set_profile("1", Profile { ..shop, latitude: 1.0 })
  expect answer_to(() => showroom.give_second_look("ended", "1", now)) == "too_many_styles"
  showroom.advance("0", now)
  showroom.give_second_look("0", "0", now)
  expect showroom.rotation("0").holders == Set.of(["0", "1"])

  // A style that's revived takes up a place like any other.
  showroom.withdraw_style("1")
  showroom.give_second_look("ended", "0", now)
  expect answer_to(() => showroom.post_style("extra", coat, now)) == "too_many_styles"
}
