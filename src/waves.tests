// These compare the showroom's waves with the slow model in wave_model.tests.
import ./boutique { Code }
import ./wave_model {
  Block, Line, Listing, Shop, Step, Tier, answer_to, expect_same, open_street, take_step,
}

fn expect_same_history(listings: [Listing], steps: List<Step>) {
  var (showroom, model) = open_street(listings)
  for step in [Step.post(:coats, price: 1)] + steps + [Step.post(:coats, price: 1)] {
    take_step(edit showroom, edit model, step)
    expect_same(showroom, model)
  }

  // Whatever came before, seven more waves take a style to everyone who may have it. If its waves
  // have ended, staff only have to ask for those who missed it.
  for style in 0..model.styles.size {
    if model.styles[style].is_withdrawn { continue }
    if model.styles[style].ends is none {
      for shop in model.waiting(style) {
        _ = answer_to(() => showroom.give_second_look("{style}", "{shop}", model.now))
      }
    }

    for _ in 0..7 { showroom.advance("{style}", model.now) }
    rotation = showroom.rotation("{style}")
    expect rotation.ends is none
    for shop in 0..6 {
      if model.is_offered(style, shop) { expect rotation.served.has("{shop}") }
    }
  }
}

// Shops that carry the same coats are the ones that most often have to wait for each other.
test "the showroom deals as the model does" (blocks: [Block; 6], steps: List<Step>) {
  expect_same_history(blocks.map(block => Listing { block }), steps)
}

test "the showroom deals as the model does to shops of any radius and range" (
  listings: [Listing; 6],
  steps: List<Step>,
) {
  expect_same_history(listings, steps)
}

type ShortHistory = List<Step> where it.size <= 200

// In few of those do rivals share both lines, so here every shop carries both.
test "the showroom counts waits by category as the model does" (
  blocks: [Block; 6],
  steps: ShortHistory,
) {
  history = steps.flat_map(step => [step, Step.post(:hats, price: 1)])
  expect_same_history(blocks.map(block => Listing { block, lines: [:coats, :hats] }), history)
}

// Few histories ask for a second look of a shop that has had the style, so here every shop asks
// after each step.
test "the showroom gives second looks as the model does" (blocks: [Block; 6], steps: List<Step>) {
  everyone = List.filled_by(6, shop => Step.look_again(0, shop))
  history = ([Step.end_wave(0)] + steps).flat_map(step => [step] + everyone)
  expect_same_history(blocks.map(block => Listing { block }), history)
}

// In few of those does a shop miss every wave, so here all but one are away as the first wave ends.
test "a style reaches the shops that missed its waves" (
  blocks: [Block; 6],
  steps: List<Step>,
  asking: List<Shop>,
) {
  leaving = List.filled_by(5, shop => Step.relist(shop, Listing { block: 0, lines: [] }))
  returning = List.filled_by(5, shop => Step.move(shop, blocks[shop], carries_hats: true))
  looks = asking.map(shop => Step.look_again(0, shop))
  history = leaving + [Step.end_wave(0), Step.end_wave(0)] + returning + steps + looks
  expect_same_history(blocks.map(block => Listing { block }), history)
}

// ## Fairness

test "however the shops stand, none has to wait for six styles in a row" (blocks: [Block; 6]) {
  var (showroom, model) = open_street(blocks.map(block => Listing { block }))
  for round in 0..24 {
    take_step(edit showroom, edit model, :post(:coats, price: 1))
    for _ in 0..6 { take_step(edit showroom, edit model, :end_wave(u8(round))) }
    model.now += 24h
    if round < 5 { continue }
    for shop in 0..6 {
      expect model.now - showroom.standing("{shop}").last_first_look <= 24h * 6
    }
  }
}

data Range { lines: List<Line>, from: Tier, to: Tier }

// This says what the rotation is for, and knows nothing of waits or how they're counted.
test "two rivals alternate on a category's styles that suit both, whatever else each carries" (
  ranges: [Range; 2],
  posts: List<(Line, Tier)>,
) {
  var showroom = Showroom.new(), profiles = List<Profile>()
  for shop, range in ranges {
    profiles.push(Profile {
      ..Listing { block: 0, lines: range.lines }.profile(),
      min_price: min(range.from, range.to),
      max_price: max(range.from, range.to),
    })

    showroom.set_profile("{shop}", profiles[shop])
  }

  var last_waves = Map<Line, Set<Text>>()
  for number, (line, price) in posts + posts {
    style = Style { name: "Style", category: Code(line.name), price }
    suited = profiles.count(profile => style.suits(profile))
    if suited == 0 { continue }
    showroom.post_style("{number}", style, Moment.from_seconds(1_800_000_000 + number))
    if suited == 1 { continue }
    wave = showroom.rotation("{number}").holders
    expect wave.size == 1 and some(wave) != last_waves.get(line)
    last_waves[line] = wave
  }
}

// Nor does this. Each shop carries any of the lines, and they're posted in any order.
test "the rivals in one street take turns in each category, whatever is posted in the others" (
  carried: [List<Line>; 4],
  posts: List<Line>,
) {
  var (showroom, model) = open_street(carried.map(lines => Listing { block: 0, lines }))
  var firsts = Map<Line, List<Text>>()
  for number, line in posts + posts + posts {
    rivals = carried.count(lines => lines.has(line))
    if rivals == 0 { continue }
    style = Style { name: "Style", category: Code(line.name), price: 1 }
    showroom.post_style("{number}", style, model.now + 1s * number)

    // Nobody is first again until all the others have been.
    [first] = showroom.rotation("{number}").holders.keys() else panic("they're all rivals")
    edit earlier = firsts.get_or_insert(line, [])
    expect not earlier.last_items(rivals - 1).has(first)
    earlier.push(first)
    showroom.withdraw_style("{number}")  // or a long history would pass the limit on previews
  }
}
