// These compare the showroom with a slow model, which is written from README.md's words and calls
// none of the showroom's code. Its six shops stand on one street, in blocks 600 m apart.
import time
import ./boutique { Code }
import ./customers { CustomerKey }

type Shop = Int where 0 <= it <= 5
type Block = Int where 0 <= it <= 7
type Person = Int where 0 <= it <= 11
type Days = Int where 0 <= it <= 70

type Step =
  | move(Shop, Block, carries_hats: Bool)
  | upload(Shop, List<Person>)
  | agree(Shop, Shop, Bool)
  | post(is_hat: Bool)
  | end_wave(style: u8)
  | confirm(style: u8, Shop)
  | pass(Days)

data ModelShop {
  block: Int,
  carries_hats: Bool = false,
  customers: Set<Int> = Set(),
  waits: List<Moment> = [],  // since the last first look that one of its rivals waited for
  first_looks: List<Moment> = [],
}

data ModelStyle {
  is_hat: Bool,
  holders: List<Int> = [],
  served: List<Int> = [],
  exclusives: List<Int> = [],
  is_over: Bool = false,
}

data Model {
  now: Moment,
  shops: List<ModelShop> = [],
  agreements: Set<(Int, Int)> = Set(),
  styles: List<ModelStyle> = [],
}

fn Model.compete(self, a: Int, b: Int) -> Bool {
  (first, second) = (@shops[a], @shops[b])
  common = first.customers.intersection(second.customers).size
  a != b
    and ((first.block - second.block).abs() <= 1
      or (common > 0
        and (common * 5 >= first.customers.size or common * 5 >= second.customers.size))
      or @agreements.has((a, b))
      or @agreements.has((b, a)))
}

fn season_of(moment: Moment) -> Int {
  time.date(moment).year * 2 + (time.date(moment).month - 1) / 6
}

// The lower goes first.
fn Model.rank(self, shop: Int) -> (Int, Int) {
  var recent = 0, later = @now
  for wait in reverse @shops[shop].waits {
    if later - wait >= 24h * 30 { break }
    recent += 1
    later = wait
  }

  (-recent, @shops[shop].first_looks.count(look => season_of(look) == season_of(@now)))
}

fn Model.is_offered(self, style: Int, shop: Int) -> Bool {
  (@shops[shop].carries_hats or not @styles[style].is_hat)
    and not @styles[style].exclusives.any(other => @compete(shop, other))
}

fn Model.deal(edit self, style: Int, is_first: Bool) {
  served = @styles[style].served + @styles[style].holders
  waiting = List
    .filled_by(6, shop => shop)
    .filter(shop => @is_offered(style, shop) and not served.has(shop))
  var wave = List<Int>()
  for shop in waiting.sorted_by(shop => @shops[shop].first_looks.last() else Moment.epoch()) {
    if not waiting.any(
      other => @compete(shop, other) and (wave.has(other) or @rank(other) < @rank(shop))
    ) {
      wave.push(shop)
    }
  }

  for shop in waiting {
    if is_first and not wave.has(shop) {
      @shops[shop].waits.push(@now)
    } else if is_first {
      if waiting.any(other => not wave.has(other) and @compete(shop, other)) {
        @shops[shop].waits = []
      }

      @shops[shop].first_looks.push(@now)
    }
  }

  @styles[style] = ModelStyle { ..@styles[style], served, is_over: wave.is_empty(), holders: wave }
}

// Exclusives push their rivals out of every wave, and then the edited shop gives way.
fn Model.settle(edit self, edited: Int) {
  for style in 0..@styles.size {
    ModelStyle { holders, exclusives, .. } = copy @styles[style]
    allowed = holders.filter(shop => not exclusives.any(other => @compete(shop, other)))
    @styles[style].holders =
      allowed.filter(shop => shop != edited or not allowed.any(other => @compete(shop, other)))
  }
}

fn profile_of(block: Block, carries_hats: Bool) -> Profile {
  categories: List<Code> = if carries_hats { ["coats", "hats"] } else { ["coats"] }
  Profile { name: "Shop", latitude: F64(block) * 0.0054, longitude: 0.0, categories }
}

fn take_step(edit showroom: Showroom, edit model: Model, step: Step) {
  match step {
    :move(shop, block, carries_hats) => {
      showroom.set_profile("{shop}", profile_of(block, carries_hats))
      model.shops[shop] = ModelShop { ..model.shops[shop], block, carries_hats }
      model.settle(shop)
    }
    :upload(shop, people) => {
      showroom.set_customers("{shop}", Customers.of(people.map(person => CustomerKey("{person}"))))
      model.shops[shop].customers = Set.of(people.map(person => Int(person)))
      model.settle(shop)
    }
    :agree(holder, rival, is_agreed) => {
      if holder == rival {
        expect showroom.set_agreement("{holder}", "{rival}", is_agreed) fails error.Error {
          status: 400,
          ..,
        }

        return
      }

      showroom.set_agreement("{holder}", "{rival}", is_agreed)
      if is_agreed {
        model.agreements.add((holder, rival))
      } else {
        model.agreements.swap_remove((holder, rival))
      }

      model.settle(rival)
    }
    :post(is_hat) => {
      if is_hat and not model.shops.any(shop => shop.carries_hats) { return }
      style = Style { name: "Style", category: if is_hat { "hats" } else { "coats" }, price: 1 }
      showroom.post_style("{model.styles.size}", style, model.now)
      model.styles.push(ModelStyle { is_hat })
      model.deal(model.styles.size - 1, is_first: true)
    }
    :end_wave(pick) => {
      style = Int(pick) % model.styles.size
      if model.styles[style].is_over { return }
      showroom.deal_next_wave("{style}", model.now)
      model.deal(style, is_first: false)
    }
    :confirm(pick, shop) => {
      style = Int(pick) % model.styles.size
      exclusives = copy model.styles[style].exclusives
      if not exclusives.has(shop) and exclusives.any(other => model.compete(shop, other)) {
        expect showroom.confirm_exclusive("{style}", "{shop}") fails error.Error { status: 409, .. }
        return
      }

      showroom.confirm_exclusive("{style}", "{shop}")
      model.styles[style].exclusives.push(shop)
      model.settle(shop)
    }
    :pass(days) => model.now += 24h * days + 1s
  }
}

fn expect_same(showroom: Showroom, model: Model) {
  for shop in 0..6 {
    priority = showroom.standing("{shop}").priority(model.now)
    expect (-priority.recent_waits, Int(priority.first_looks)) == model.rank(shop)
    for style, expected in model.styles {
      expect showroom.rotation("{style}").holders.has("{shop}") == expected.holders.has(shop)
      expect showroom.has_exclusive("{shop}", "{style}") == expected.exclusives.has(shop)
    }
  }
}

fn open_street(blocks: [Block; 6]) -> (Showroom, Model) {
  var showroom = Showroom.new(), model = Model { now: Moment.from_seconds(1_800_000_000) }
  for shop, block in blocks {
    showroom.set_profile("{shop}", profile_of(block, carries_hats: false))
    model.shops.push(ModelShop { block })
  }

  (showroom, model)
}

test "the showroom deals as the model does" (blocks: [Block; 6], steps: List<Step>) {
  var (showroom, model) = open_street(blocks)
  for step in [Step.post(is_hat: false)] + steps + [Step.post(is_hat: false)] {
    take_step(edit showroom, edit model, step)
    expect_same(showroom, model)
  }

  // Whatever came before, seven more waves take a style to everyone who may have it.
  for style in 0..model.styles.size {
    if model.styles[style].is_over { continue }
    for _ in 0..7 { showroom.deal_next_wave("{style}", model.now) }
    rotation = showroom.rotation("{style}")
    expect rotation.ends is none
    for shop in 0..6 {
      if model.is_offered(style, shop) { expect rotation.served.has("{shop}") }
    }
  }
}

test "however the shops stand, none has to wait for six styles in a row" (blocks: [Block; 6]) {
  var (showroom, model) = open_street(blocks)
  for round in 0..24 {
    take_step(edit showroom, edit model, :post(is_hat: false))
    for _ in 0..6 { take_step(edit showroom, edit model, :end_wave(u8(round))) }
    model.now += 24h
    if round < 5 { continue }
    for shop in 0..6 {
      expect model.now - showroom.standing("{shop}").last_first_look <= 24h * 6
    }
  }
}

type Line = coats | hats
type Tier = Int where 0 <= it <= 2
data Range { lines: List<Line>, from: Tier, to: Tier }

// This says what the rotation is for, and knows nothing of waits or how they're counted.
test "two rivals alternate on the styles that suit both, whatever else each carries" (
  ranges: [Range; 2],
  posts: List<(Line, Tier)>,
) {
  var showroom = Showroom.new(), profiles = List<Profile>()
  for shop, range in ranges {
    profiles.push(Profile {
      ..profile_of(0, carries_hats: false),
      categories: Line.all.filter(line => range.lines.has(line)).map(line => Code(line.name)),
      min_price: min(range.from, range.to),
      max_price: max(range.from, range.to),
    })

    showroom.set_profile("{shop}", profiles[shop])
  }

  var last_wave = Set<Text>()
  for number, (line, price) in posts + posts {
    style = Style { name: "Style", category: Code(line.name), price }
    suited = profiles.count(profile => style.suits(profile))
    if suited == 0 { continue }
    showroom.post_style("{number}", style, Moment.from_seconds(1_800_000_000 + number))
    if suited == 1 { continue }
    wave = showroom.rotation("{number}").holders
    expect wave.size == 1 and wave != last_wave
    last_wave = wave
  }
}
