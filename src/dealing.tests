import ./boutique { Profile }
import ./place { Place }

// Boutiques in neighboring blocks are rivals, and those two blocks apart aren't.
fn shop(id: Str, block: Int, recent_waits: Size = 0, first_looks: Size = 0) -> Candidate {
  profile = Profile { name: "Shop", latitude: 0.0, longitude: 0.0, categories: [] }
  Candidate {
    id,
    boutique: Boutique { profile, place: Place { x: block * 600, y: 0, z: 0 } },
    priority: Priority { recent_waits, first_looks },
    last_first_look: Moment.epoch(),
  }
}

fn wave_of(waiting: [Candidate]) -> List<Text> { choose_wave(waiting).map(chosen => chosen.id) }

expect wave_of([]).is_empty()
expect wave_of([shop("a", 0), shop("b", 1), shop("c", 2)]) == ["a", "c"]

test "recent waits come first, and then fewer first looks" {
  expect wave_of([shop("a", 0), shop("b", 1, recent_waits: 1, first_looks: 9)]) == ["b"]
  expect wave_of([shop("a", 0, first_looks: 2), shop("b", 1, first_looks: 1)]) == ["b"]
}

test "in a tie, whoever has gone longer without a first look goes first" {
  lucky = Candidate { ..shop("a", 0), last_first_look: Moment.epoch() + 1h }
  expect wave_of([lucky, shop("b", 1)]) == ["b"]
}

test "a boutique doesn't slip ahead of a rival who is waiting for someone else" {
  street = [shop("a", 0), shop("b", 1, first_looks: 1), shop("c", 2, first_looks: 2)]
  expect wave_of(street) == ["a"]
}
