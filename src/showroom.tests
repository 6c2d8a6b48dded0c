// These compare the showroom with a slow model, which is written from README.md's words and calls
// none of the showroom's code. Its six shops stand on one street, in blocks 600 m apart.
import bytes { Bytes }
import time
import ./boutique { Code, Price }
import ./customers { CustomerKey }
import ./state

type Shop = Int where 0 <= it <= 5
type Block = Int where 0 <= it <= 7
type Person = Int where 0 <= it <= 11
type Days = Int where 0 <= it <= 70
type Reach = Int where 0 <= it <= 3
type Line = coats | hats
type Tier = Int where 0 <= it <= 2

// A shop's profile. Its radius takes in `reach` blocks each way, and its prices go from `cheapest`
// to `span` above that, or have no top.
data Listing {
  block: Block,
  reach: Reach = 1,
  lines: List<Line> = [:coats],
  cheapest: Tier = 0,
  span: Tier? = none,
}

type Step =
  | move(Shop, Block, carries_hats: Bool)
  | relist(Shop, Listing)
  | upload(Shop, List<Person>)
  | agree(Shop, Shop, Bool)
  | post(Line, price: Tier)
  | correct(style: u8, price: Tier)
  | end_wave(style: u8)
  | withdraw(style: u8)
  | confirm(style: u8, Shop)
  | pass(Days)

data ModelShop {
  listing: Listing,
  customers: Set<Int> = Set(),
  waits: List<Moment> = [],  // since the last first look that one of its rivals waited for
  first_looks: List<Moment> = [],
}

data ModelStyle {
  line: Line,
  price: Int,
  holders: List<Int> = [],
  served: List<Int> = [],
  exclusives: List<Int> = [],
  ends: Moment? = none,  // none once it's over
}

data Model {
  now: Moment,
  shops: List<ModelShop> = [],
  agreements: Set<(Int, Int)> = Set(),
  styles: List<ModelStyle> = [],
}

fn Model.compete(self, a: Int, b: Int) -> Bool {
  (first, second) = (@shops[a], @shops[b])
  common = first.customers.intersection(second.customers).size
  blocks_apart = (first.listing.block - second.listing.block).abs()
  a != b
    and (blocks_apart <= first.listing.reach
      or blocks_apart <= second.listing.reach
      or (common > 0
        and (common * 5 >= first.customers.size or common * 5 >= second.customers.size))
      or @agreements.has((a, b))
      or @agreements.has((b, a)))
}

fn season_of(moment: Moment) -> Int {
  time.date(moment).year * 2 + (time.date(moment).month - 1) / 6
}

// The lower goes first.
fn Model.rank(self, shop: Int) -> (Int, Int) {
  var recent = 0, later = @now
  for wait in reverse @shops[shop].waits {
    if later - wait >= 24h * 30 { break }
    recent += 1
    later = wait
  }

  (-recent, @shops[shop].first_looks.count(look => season_of(look) == season_of(@now)))
}

fn Listing.carries(self, line: Line, price: Int) -> Bool {
  is_too_dear = @span is some(span) and price > @cheapest + span
  @lines.has(line) and price >= @cheapest and not is_too_dear
}

fn Model.is_offered(self, style: Int, shop: Int) -> Bool {
  @shops[shop].listing.carries(@styles[style].line, @styles[style].price)
    and not @styles[style].exclusives.any(other => @compete(shop, other))
}

fn Model.deal(edit self, style: Int, is_first: Bool) {
  served = @styles[style].served + @styles[style].holders
  waiting = List
    .filled_by(6, shop => shop)
    .filter(shop => @is_offered(style, shop) and not served.has(shop))
  var wave = List<Int>()
  for shop in waiting.sorted_by(shop => @shops[shop].first_looks.last() else Moment.epoch()) {
    if not waiting.any(
      other => @compete(shop, other) and (wave.has(other) or @rank(other) < @rank(shop))
    ) {
      wave.push(shop)
    }
  }

  for shop in waiting {
    if is_first and not wave.has(shop) {
      @shops[shop].waits.push(@now)
    } else if is_first {
      if waiting.any(other => not wave.has(other) and @compete(shop, other)) {
        @shops[shop].waits = []
      }

      @shops[shop].first_looks.push(@now)
    }
  }

  ends = if wave.is_empty() { none } else { some(@now + 48h) }
  @styles[style] = ModelStyle { ..@styles[style], served, ends, holders: wave }
}

fn Model.withdraw(edit self, style: Int) {
  served = @styles[style].served + @styles[style].holders
  @styles[style] = ModelStyle { ..@styles[style], served, ends: none, holders: [] }
}

// Exclusives push their rivals out of every wave, and then the edited shop gives way.
fn Model.settle(edit self, edited: Int) {
  for style in 0..@styles.size {
    ModelStyle { holders, exclusives, .. } = copy @styles[style]
    allowed = holders.filter(shop => not exclusives.any(other => @compete(shop, other)))
    @styles[style].holders =
      allowed.filter(shop => shop != edited or not allowed.any(other => @compete(shop, other)))
  }
}

fn Listing.profile(self) -> Profile {
  Profile {
    name: "Shop",
    latitude: F64(@block) * 0.0054,
    longitude: 0.0,
    radius_m: @reach * 600 + 400,
    categories: Line.all.filter(line => @lines.has(line)).map(line => Code(line.name)),
    min_price: @cheapest,
    max_price: @span.map(span => Price(@cheapest + span)),
  }
}

fn Model.pick_style(self, pick: u8) -> Int? {
  if @styles.is_empty() { none } else { Int(pick) % @styles.size }
}

fn take_step(edit showroom: Showroom, edit model: Model, step: Step) {
  match step {
    :move(shop, block, carries_hats) => {
      lines: List<Line> = if carries_hats { [:coats, :hats] } else { [:coats] }
      take_step(edit showroom, edit model, :relist(shop, Listing { block, lines }))
    }
    :relist(shop, listing) => {
      showroom.set_profile("{shop}", listing.profile())
      model.shops[shop].listing = listing
      model.settle(shop)
    }
    :upload(shop, people) => {
      showroom.set_customers("{shop}", Upload.of(people.map(person => CustomerKey("{person}"))))
      model.shops[shop].customers = Set.of(people.map(person => Int(person)))
      model.settle(shop)
    }
    :agree(holder, rival, is_agreed) => {
      if holder == rival {
        expect showroom.set_agreement("{holder}", "{rival}", is_agreed) fails error.Error {
          status: 400,
          ..,
        }

        return
      }

      showroom.set_agreement("{holder}", "{rival}", is_agreed)
      if is_agreed {
        model.agreements.add((holder, rival))
      } else {
        model.agreements.swap_remove((holder, rival))
      }

      model.settle(rival)
    }
    :post(line, price) => {
      (id, style) =
        ("{model.styles.size}", Style { name: "Style", category: Code(line.name), price })
      if not model.shops.any(shop => shop.listing.carries(line, price)) {
        var draft = copy showroom  // The store discards a change that fails.
        expect draft.post_style(id, style, model.now) fails error.Error { status: 409, .. }
        return
      }

      showroom.post_style(id, style, model.now)
      model.styles.push(ModelStyle { line, price })
      model.deal(model.styles.size - 1, is_first: true)
    }
    :correct(pick, price) => {
      style = model.pick_style(pick) else return
      showroom.correct_style("{style}", Correction { name: "Corrected", price })
      model.styles[style].price = price
    }
    :end_wave(pick) => {
      style = model.pick_style(pick) else return
      showroom.advance("{style}", model.now)
      if model.styles[style].ends is not none { model.deal(style, is_first: false) }
    }
    :withdraw(pick) => {
      style = model.pick_style(pick) else return
      showroom.withdraw_style("{style}")
      model.withdraw(style)
    }
    :confirm(pick, shop) => {
      style = model.pick_style(pick) else return
      exclusives = copy model.styles[style].exclusives
      if not exclusives.has(shop) and exclusives.any(other => model.compete(shop, other)) {
        expect showroom.confirm_exclusive("{style}", "{shop}") fails error.Error { status: 409, .. }
        return
      }

      showroom.confirm_exclusive("{style}", "{shop}")
      model.styles[style].exclusives.push(shop)
      model.settle(shop)
    }
    :pass(days) => model.now += 24h * days + 1s
  }
}

fn expect_same(showroom: Showroom, model: Model) {
  for shop in 0..6 {
    priority = showroom.standing("{shop}").priority(model.now)
    expect (-priority.recent_waits, Int(priority.first_looks)) == model.rank(shop)
    expect showroom.rivals_of("{shop}")
      == Set.of([0, 1, 2, 3, 4, 5].filter(other => model.compete(shop, other)).map(id => "{id}"))
  }

  for style, expected in model.styles {
    rotation = showroom.rotation("{style}")
    expect rotation.ends == expected.ends
    is_running = expected.ends is some(ends) and model.now < ends
    for shop in 0..6 {
      holds = expected.holders.has(shop)
      expect rotation.holders.has("{shop}") == holds
      expect showroom.is_previewing("{shop}", "{style}", model.now) == (holds and is_running)
      expect rotation.served.has("{shop}") == expected.served.has(shop)
      expect showroom.has_exclusive("{shop}", "{style}") == expected.exclusives.has(shop)
    }
  }
}

fn open_street(listings: [Listing]) -> (Showroom, Model) {
  var showroom = Showroom.new(), model = Model { now: Moment.from_seconds(1_800_000_000) }
  for shop, listing in listings {
    showroom.set_profile("{shop}", listing.profile())
    model.shops.push(ModelShop { listing })
  }

  (showroom, model)
}

fn expect_same_history(listings: [Listing], steps: List<Step>) {
  var (showroom, model) = open_street(listings)
  for step in [Step.post(:coats, price: 1)] + steps + [Step.post(:coats, price: 1)] {
    take_step(edit showroom, edit model, step)
    expect_same(showroom, model)
  }

  // Whatever came before, seven more waves take a style to everyone who may have it.
  for style in 0..model.styles.size {
    if model.styles[style].ends is none { continue }
    for _ in 0..7 { showroom.advance("{style}", model.now) }
    rotation = showroom.rotation("{style}")
    expect rotation.ends is none
    for shop in 0..6 {
      if model.is_offered(style, shop) { expect rotation.served.has("{shop}") }
    }
  }
}

// Shops that carry the same coats are the ones that most often have to wait for each other.
test "the showroom deals as the model does" (blocks: [Block; 6], steps: List<Step>) {
  expect_same_history(blocks.map(block => Listing { block }), steps)
}

test "the showroom deals as the model does to shops of any radius and range" (
  listings: [Listing; 6],
  steps: List<Step>,
) {
  expect_same_history(listings, steps)
}

test "however the shops stand, none has to wait for six styles in a row" (blocks: [Block; 6]) {
  var (showroom, model) = open_street(blocks.map(block => Listing { block }))
  for round in 0..24 {
    take_step(edit showroom, edit model, :post(:coats, price: 1))
    for _ in 0..6 { take_step(edit showroom, edit model, :end_wave(u8(round))) }
    model.now += 24h
    if round < 5 { continue }
    for shop in 0..6 {
      expect model.now - showroom.standing("{shop}").last_first_look <= 24h * 6
    }
  }
}

data Range { lines: List<Line>, from: Tier, to: Tier }

// This says what the rotation is for, and knows nothing of waits or how they're counted.
test "two rivals alternate on the styles that suit both, whatever else each carries" (
  ranges: [Range; 2],
  posts: List<(Line, Tier)>,
) {
  var showroom = Showroom.new(), profiles = List<Profile>()
  for shop, range in ranges {
    profiles.push(Profile {
      ..Listing { block: 0, lines: range.lines }.profile(),
      min_price: min(range.from, range.to),
      max_price: max(range.from, range.to),
    })

    showroom.set_profile("{shop}", profiles[shop])
  }

  var last_wave = Set<Text>()
  for number, (line, price) in posts + posts {
    style = Style { name: "Style", category: Code(line.name), price }
    suited = profiles.count(profile => style.suits(profile))
    if suited == 0 { continue }
    showroom.post_style("{number}", style, Moment.from_seconds(1_800_000_000 + number))
    if suited == 1 { continue }
    wave = showroom.rotation("{number}").holders
    expect wave.size == 1 and wave != last_wave
    last_wave = wave
  }
}

data SavedRow is Bytes { style: Text, rotation: Rotation }

test "every running wave fits in one change, however full its lists are" {
  ids = List.filled_by(max_boutiques, number => number.zero_pad(40))
  (everyone, now) = (Set.of(ids), Moment.from_seconds(1_800_000_000))

  // A boutique is never both a holder and served, and it takes more room as served.
  fullest = Rotation {
    posted_at: now,
    wave: 1000,
    ends: now,
    holders: Set(),
    served: Map.of(ids, id => (id, Size(1000))),
    cut_short: everyone,
    exclusives: everyone,
  }

  // The edited boutique and its customers take well under a megabyte more.
  size = bytes.encode(SavedRow { style: "0".repeat(32), rotation: fullest }).size
  expect size * max_running + 1_000_000 <= state.store_options.max_change_bytes
}
