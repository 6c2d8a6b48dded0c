// These run the real server, where rivals with different ranges take turns at the first look.
import server/scenarios { TestClient, move_clock, wait }
import ./scenes { Shop, first_wave_of, log_in, put_boutique, standing_of, waits_of, with_server }

// Alba carries coats and hats, and Brera, across the street, carries only coats.
fn open_street() -> TestClient {
  staff = log_in("admin")
  put_boutique(staff, "alba", 0, Shop { categories: ["coats", "hats"] })
  put_boutique(staff, "brera", 20)
  staff
}

fn post_each(staff: TestClient, categories: [Str]) -> List<Text> {
  categories.map(category => first_wave_of(staff, category))
}

test "a boutique keeps its turn through a first look that no rival waited for" with scenarios {
  with_server(() => {
    staff = open_street()
    expect post_each(staff, ["coats", "hats", "coats", "hats"]) == ["alba", "alba", "brera", "alba"]
    expect standing_of(staff, "alba") == (1, 3) and standing_of(staff, "brera") == (0, 1)
    expect first_wave_of(staff, "coats") == "alba"
    expect standing_of(staff, "alba") == (0, 4) and standing_of(staff, "brera") == (1, 1)
  })
}

test "rivals share twenty coats evenly, though one also has twenty hats" with scenarios {
  with_server(() => {
    staff = open_street()
    var coats = List<Text>()
    for _ in 0..20 {
      coats.push(first_wave_of(staff, "coats"))
      expect first_wave_of(staff, "hats") == "alba"
    }

    expect coats.count(wave => wave == "alba") == 10 and coats.count(wave => wave == "brera") == 10
  })
}

test "a wider range of prices doesn't cost a boutique its turn" with scenarios {
  with_server(() => {
    staff = log_in("admin")
    put_boutique(staff, "alba", 0)
    put_boutique(staff, "brera", 20, Shop { min_price: 50_000 })
    waves =
      [60_000, 20_000, 60_000, 20_000, 60_000].map(price => first_wave_of(staff, "coats", price))
    expect waves == ["alba", "alba", "brera", "alba", "alba"]
  })
}

// All prices in a category share its waits.
const cheap = 20_000
const dear = 60_000

// Alba carries all coats, and Brera, across the street, only dear ones.
fn open_street_of_coats() -> TestClient {
  staff = log_in("admin")
  put_boutique(staff, "alba", 0)
  put_boutique(staff, "brera", 20, Shop { min_price: dear })
  staff
}

fn post_coats(staff: TestClient, prices: [Int]) -> List<Text> {
  prices.map(price => first_wave_of(staff, "coats", price))
}

test "sharing a first look with a boutique that's no rival clears no waits" with scenarios {
  with_server(() => {
    staff = open_street_of_coats()
    put_boutique(staff, "duomo", 50_000, Shop { max_price: cheap })
    expect post_coats(staff, [dear, cheap, dear, cheap, dear])
      == ["alba", "alba duomo", "brera", "alba duomo", "alba"]
  })
}

test "a first look clears no waits if only someone else's rival waited for it" with scenarios {
  with_server(() => {
    staff = open_street_of_coats()
    put_boutique(staff, "duomo", 50_000, Shop { max_price: cheap })
    put_boutique(staff, "emilia", 50_020, Shop { max_price: cheap })
    expect post_coats(staff, [dear, dear, cheap, dear]) == ["alba", "brera", "alba duomo", "alba"]
  })
}

test "a first look that any rival waited for clears a boutique's waits" with scenarios {
  with_server(() => {
    staff = open_street_of_coats()
    put_boutique(staff, "corso", 40, Shop { max_price: cheap })
    expect post_coats(staff, [dear, dear, cheap, dear]) == ["alba", "brera", "alba", "brera"]
  })
}

test "a rival who only joins a later wave clears no waits" with scenarios {
  with_server(() => {
    staff = open_street_of_coats()
    expect post_coats(staff, [dear, dear, cheap]) == ["alba", "brera", "alba"]
    put_boutique(staff, "brera", 20)
    wait(49h)
    expect standing_of(staff, "alba") == (1, 2) and standing_of(staff, "brera") == (0, 1)
  })
}

test "waits that a first look left are forgotten 30 days after the last wait" with scenarios {
  with_server(() => {
    expect post_coats(open_street_of_coats(), [dear, dear]) == ["alba", "brera"]
    wait(24h * 29)
    staff = log_in("admin")
    expect first_wave_of(staff, "coats", cheap) == "alba"
    expect standing_of(staff, "alba") == (1, 2)

    wait(48h)
    expect standing_of(staff, "alba") == (0, 2) and standing_of(staff, "brera") == (0, 1)
    expect first_wave_of(staff, "coats", dear) == "brera"
  })
}

test "a new season forgets first looks, but not waits" with scenarios {
  with_server(() => {
    move_clock(24h * 110)  // A scene begins on 1 March, so this is 19 June.
    staff = log_in("admin")
    for (id, meters) in [("alba", 0), ("brera", 20), ("como", 50_000)] {
      put_boutique(staff, id, meters)
    }

    expect first_wave_of(staff, "coats") == "alba como"
    expect standing_of(staff, "alba") == (0, 1) and standing_of(staff, "brera") == (1, 0)

    wait(24h * 12)
    expect standing_of(staff, "alba") == (0, 0) and standing_of(staff, "brera") == (1, 0)
    expect first_wave_of(staff, "coats") == "brera como"
  })
}

// ## Categories

test "between rivals who have waited alike, every first look counts" with scenarios {
  with_server(() => {
    staff = log_in("admin")
    for id in ["alba", "corso"] { put_boutique(staff, id, 0) }
    put_boutique(staff, "brera", 20, Shop { categories: ["coats", "hats"] })

    // The hat puts Brera behind Corso, who waited for the same coat, but not behind Alba.
    expect post_each(staff, ["coats", "hats", "coats", "coats"])
      == ["alba", "brera", "corso", "brera"]
  })
}

// Alba and Brera both carry coats and hats.
fn open_street_of_equals() -> TestClient {
  staff = open_street()
  put_boutique(staff, "brera", 20, Shop { categories: ["coats", "hats"] })
  staff
}

// Posts the categories in turn, twenty times over, and counts first waves such as "hats alba".
fn post_twenty_rounds(staff: TestClient, categories: [Str]) -> Map<Text, Int> {
  var counts = Map<Text, Int>()
  for _ in 0..20 {
    for category in categories {
      counts.increment("{category} {first_wave_of(staff, category)}")
    }
  }

  counts
}

test "rivals share the coats and the hats, though those are posted in turn" with scenarios {
  with_server(() => {
    expect post_twenty_rounds(open_street_of_equals(), ["coats", "hats"])
      == Map.of(["coats alba", "coats brera", "hats alba", "hats brera"], wave => (Text(wave), 10))
  })
}

test "a boutique has its share of the belts, though it waits for capes in between" with scenarios {
  with_server(() => {
    staff = log_in("admin")
    put_boutique(staff, "como", 0, Shop { categories: ["capes"] })
    put_boutique(staff, "dora", 20, Shop { categories: ["capes", "belts"] })
    put_boutique(staff, "elba", 40, Shop { categories: ["belts"] })
    counts = post_twenty_rounds(staff, ["capes", "capes", "belts"])
    expect counts["capes como"] == 20 and counts["capes dora"] == 20
    expect counts["belts elba"] == 10 and counts["belts dora"] == 10
  })
}

test "waits count in their own category, and first looks in all of them" with scenarios {
  with_server(() => {
    staff = open_street_of_equals()
    expect post_each(staff, ["coats", "hats", "coats", "hats"])
      == ["alba", "brera", "brera", "alba"]
    expect waits_of(staff, "alba") == `{"coats":1,"hats":0}`
    expect waits_of(staff, "brera") == `{"coats":0,"hats":1}`
    expect standing_of(staff, "alba") == (1, 2) and standing_of(staff, "brera") == (1, 2)
  })
}

test "waits are all forgotten together, 30 days after the last in any category" with scenarios {
  with_server(() => {
    expect first_wave_of(open_street_of_equals(), "coats") == "alba"
    wait(24h * 20)
    expect post_each(log_in("admin"), ["hats", "hats"]) == ["brera", "alba"]
    wait(24h * 11)
    expect waits_of(log_in("admin"), "brera") == `{"coats":1,"hats":1}`
    expect standing_of(log_in("admin"), "brera") == (1, 1)
    wait(24h * 20)
    expect waits_of(log_in("admin"), "brera") == `{"coats":0,"hats":0}`
    expect standing_of(log_in("admin"), "brera") == (0, 1)
  })
}

test "a standing shows just the categories that are carried, and keeps the rest" with scenarios {
  with_server(() => {
    staff = open_street()
    expect first_wave_of(staff, "coats") == "alba"
    cases: List<(List<Text>, Text, Int)> = [
      ([], `{}`, 0),
      (["hats", "hats"], `{"hats":0}`, 0),
      (["hats", "coats"], `{"hats":0,"coats":1}`, 1),
    ]

    for (categories, waits, highest) in cases {
      put_boutique(staff, "brera", 20, Shop { categories })
      expect waits_of(staff, "brera") == waits and standing_of(staff, "brera") == (highest, 0)
    }

    expect staff.get("/showroom/boutiques/como/standing").status() == 404
  })
}
