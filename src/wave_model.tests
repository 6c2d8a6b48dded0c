// A slow model of the waves, and the steps that run it beside the showroom. The model is written
// from README.md's words, and calls none of the showroom's code. Its six shops stand on one street,
// in blocks 600 m apart.
import error
import time
import ./boutique { Code, Price, Profile }
import ./customers { CustomerKey, Upload }
import ./showroom { Showroom }
import ./style { Correction, Style }

pub type Shop = Int where 0 <= it <= 5
pub type Block = Int where 0 <= it <= 7
pub type Person = Int where 0 <= it <= 11
pub type Days = Int where 0 <= it <= 70
pub type Reach = Int where 0 <= it <= 3
pub type Line = coats | hats
pub type Tier = Int where 0 <= it <= 2  // a price

// A shop's profile. Its radius takes in `reach` blocks each way, and its prices go from `cheapest`
// to `span` above that, or have no top.
pub data Listing {
  block: Block,
  reach: Reach = 1,
  lines: List<Line> = [:coats],
  cheapest: Tier = 0,
  span: Tier? = none,
}

pub type Step =
  | move(Shop, Block, carries_hats: Bool)
  | relist(Shop, Listing)
  | upload(Shop, List<Person>)
  | agree(Shop, Shop, Bool)
  | post(Line, price: Tier)
  | correct(style: u8, price: Tier)
  | end_wave(style: u8)
  | withdraw(style: u8)
  | confirm_exclusive(style: u8, Shop)
  | look_again(style: u8, Shop)
  | pass(Days)

// ## The model

pub data ModelWait { line: Line, at: Moment, is_cleared: Bool = false }

pub data ModelShop {
  listing: Listing,
  customers: Set<Int> = Set(),
  waits: List<ModelWait> = [],  // all that it has ever had
  first_looks: List<Moment> = [],
}

pub data ModelStyle {
  line: Line,
  price: Int,
  holders: List<Int> = [],
  wave: Int = 0,
  served: List<(Int, Int)> = [],  // each shop's previews that weren't cut short, with their waves
  exclusives: List<Int> = [],
  ends: Moment? = none,  // none once it's over
  is_withdrawn: Bool = false,
}

pub data Model {
  now: Moment,
  shops: List<ModelShop> = [],
  agreements: Set<(Int, Int)> = Set(),
  styles: List<ModelStyle> = [],
}

pub fn Model.compete(self, a: Int, b: Int) -> Bool {
  (first, second) = (@shops[a], @shops[b])
  common = first.customers.intersection(second.customers).size
  blocks_apart = (first.listing.block - second.listing.block).abs()
  a != b
    and (blocks_apart <= first.listing.reach
      or blocks_apart <= second.listing.reach
      or (common > 0
        and (common * 5 >= first.customers.size or common * 5 >= second.customers.size))
      or @agreements.has((a, b))
      or @agreements.has((b, a)))
}

fn season_of(moment: Moment) -> Int {
  time.date(moment).year * 2 + (time.date(moment).month - 1) / 6
}

// The lower goes first.
fn Model.rank(self, shop: Int, line: Line) -> (Int, Int) {
  var recent = 0, later = @now
  for wait in reverse @shops[shop].waits {
    if later - wait.at >= 24h * 30 { break }
    if wait.line == line and not wait.is_cleared { recent += 1 }
    later = wait.at
  }

  (-recent, @shops[shop].first_looks.count(look => season_of(look) == season_of(@now)))
}

fn Listing.carries(self, line: Line, price: Int) -> Bool {
  is_too_dear = @span is some(span) and price > @cheapest + span
  @lines.has(line) and price >= @cheapest and not is_too_dear
}

pub fn Model.is_offered(self, style: Int, shop: Int) -> Bool {
  @shops[shop].listing.carries(@styles[style].line, @styles[style].price)
    and not @styles[style].exclusives.any(other => @compete(shop, other))
}

fn ModelStyle.first_wave_of(self, shop: Int) -> Int? {
  @served.first_where(((other, _)) => other == shop)?.1
}

fn ModelStyle.close_wave(edit self) {
  @served += @holders.map(shop => (shop, @wave))
  (@holders, @ends) = ([], none)
}

pub fn Model.waiting(self, style: Int) -> List<Int> {
  List.filled_by(6, shop => shop).filter(shop => {
    @is_offered(style, shop)
      and @styles[style].first_wave_of(shop) is none
      and not @styles[style].holders.has(shop)
  })
}

fn Model.open_wave(edit self, style: Int, holders: List<Int>) {
  wave = @styles[style].wave + 1
  @styles[style] = ModelStyle { ..@styles[style], wave, holders, ends: @now + 48h }
}

fn Model.deal(edit self, style: Int, is_first: Bool) {
  @styles[style].close_wave()
  (waiting, line) = (@waiting(style), @styles[style].line)
  var wave = List<Int>()
  for shop in waiting.sorted_by(shop => @shops[shop].first_looks.last() else Moment.epoch()) {
    if not waiting.any(
      other => @compete(shop, other) and (wave.has(other) or @rank(other, line) < @rank(shop, line))
    ) {
      wave.push(shop)
    }
  }

  for shop in waiting {
    if is_first and not wave.has(shop) {
      @shops[shop].waits.push(ModelWait { line, at: @now })
    } else if is_first {
      if waiting.any(other => not wave.has(other) and @compete(shop, other)) {
        for edit wait in @shops[shop].waits {
          if wait.line == line { wait.is_cleared = true }
        }
      }

      @shops[shop].first_looks.push(@now)
    }
  }

  if not wave.is_empty() { @open_wave(style, wave) }
}

fn Model.withdraw(edit self, style: Int) {
  @styles[style].close_wave()
  @styles[style].is_withdrawn = true
}

// Returns the request's answer. The caller discards the model if that's a refusal.
fn Model.look_again(edit self, style: Int, shop: Int) -> Str {
  if @styles[style].is_withdrawn { return "withdrawn" }
  if @styles[style].ends is some(ends) and @now >= ends { @deal(style, is_first: false) }
  ModelStyle { line, price, holders, exclusives, .. } = copy @styles[style]
  if holders.has(shop) { return "ok" }
  (has_ended, is_first) = (@styles[style].ends is none, @styles[style].first_wave_of(shop) is none)
  if is_first and not has_ended { return "not_had_yet" }
  if not @shops[shop].listing.carries(line, price) { return "not_suited" }
  if exclusives.any(other => @compete(shop, other)) { return "rival_has_exclusive" }
  if holders.any(other => @compete(shop, other)) { return "rival_has_preview" }
  if has_ended and not is_first {
    @open_wave(style, [shop])
    return "ok"
  }

  if @waiting(style)
      .any(other => @compete(shop, other) and @rank(other, line) < @rank(shop, line)) {
    return "rival_is_waiting"
  }

  if has_ended { @open_wave(style, [shop]) } else { @styles[style].holders.push(shop) }
  "ok"
}

// Exclusives push their rivals out of every wave, and then the edited shop gives way.
fn Model.settle(edit self, edited: Int) {
  for style in 0..@styles.size {
    ModelStyle { holders, exclusives, .. } = copy @styles[style]
    allowed = holders.filter(shop => not exclusives.any(other => @compete(shop, other)))
    @styles[style].holders =
      allowed.filter(shop => shop != edited or not allowed.any(other => @compete(shop, other)))
  }
}

pub fn Listing.profile(self) -> Profile {
  Profile {
    name: "Shop",
    latitude: F64(@block) * 0.0054,
    longitude: 0.0,
    radius_m: @reach * 600 + 400,
    categories: Line.all.filter(line => @lines.has(line)).map(line => Code(line.name)),
    min_price: @cheapest,
    max_price: @span.map(span => Price(@cheapest + span)),
  }
}

pub fn Model.pick_style(self, pick: u8) -> Int? {
  if @styles.is_empty() { none } else { Int(pick) % @styles.size }
}

// ## The showroom beside the model

// A conflict's code, any other refusal's status, or "ok".
pub fn answer_to(request: fn() fails error.Error) -> Text {
  request() catch refusal {
    return if refusal.status == 409 { refusal.client_code() } else { "{refusal.status}" }
  }

  "ok"
}

pub fn give_exclusive(
  edit showroom: Showroom,
  edit model: Model,
  style: Int,
  shop: Int,
  with_confirmed_orders: [Int],
) {
  exclusives = copy model.styles[style].exclusives
  is_barred = exclusives.any(other => model.compete(shop, other))
    or with_confirmed_orders.any(other => model.compete(shop, other))
  if not exclusives.has(shop) and is_barred {
    expect showroom.confirm_exclusive("{style}", "{shop}") fails error.Error { status: 409, .. }
    return
  }

  showroom.confirm_exclusive("{style}", "{shop}")
  model.styles[style].exclusives.push(shop)
  model.settle(shop)
}

pub fn take_step(edit showroom: Showroom, edit model: Model, step: Step) {
  match step {
    :move(shop, block, carries_hats) => {
      lines: List<Line> = if carries_hats { [:coats, :hats] } else { [:coats] }
      take_step(edit showroom, edit model, :relist(shop, Listing { block, lines }))
    }
    :relist(shop, listing) => {
      showroom.set_profile("{shop}", listing.profile())
      model.shops[shop].listing = listing
      model.settle(shop)
    }
    :upload(shop, people) => {
      showroom.set_customers("{shop}", Upload.of(people.map(person => CustomerKey("{person}"))))
      model.shops[shop].customers = Set.of(people.map(person => Int(person)))
      model.settle(shop)
    }
    :agree(holder, rival, is_agreed) => {
      if holder == rival {
        expect showroom.set_agreement("{holder}", "{rival}", is_agreed) fails error.Error {
          status: 400,
          ..,
        }

        return
      }

      showroom.set_agreement("{holder}", "{rival}", is_agreed)
      if is_agreed {
        model.agreements.add((holder, rival))
      } else {
        model.agreements.swap_remove((holder, rival))
      }

      model.settle(rival)
    }
    :post(line, price) => {
      id = "{model.styles.size}"
      style = Style { name: "Style", category: Code(line.name), price, sizes: ["0", "1"] }
      if not model.shops.any(shop => shop.listing.carries(line, price)) {
        var draft = copy showroom  // The store discards a change that fails.
        expect draft.post_style(id, style, model.now) fails error.Error { status: 409, .. }
        return
      }

      showroom.post_style(id, style, model.now)
      model.styles.push(ModelStyle { line, price })
      model.deal(model.styles.size - 1, is_first: true)
    }
    :correct(pick, price) => {
      style = model.pick_style(pick) else return
      showroom.correct_style("{style}", Correction { name: "Corrected", price })
      model.styles[style].price = price
    }
    :end_wave(pick) => {
      style = model.pick_style(pick) else return
      showroom.advance("{style}", model.now)
      if model.styles[style].ends is not none { model.deal(style, is_first: false) }
    }
    :withdraw(pick) => {
      style = model.pick_style(pick) else return
      showroom.withdraw_style("{style}")
      model.withdraw(style)
    }
    :confirm_exclusive(pick, shop) => {
      style = model.pick_style(pick) else return
      give_exclusive(edit showroom, edit model, style, shop, with_confirmed_orders: [])
    }
    :look_again(pick, shop) => {
      style = model.pick_style(pick) else return
      var draft = copy showroom, expected = copy model
      answer = answer_to(() => draft.give_second_look("{style}", "{shop}", model.now))
      expect answer == expected.look_again(style, shop)
      if answer == "ok" { (showroom, model) = (draft, expected) }
    }
    :pass(days) => model.now += 24h * days + 1s
  }
}

pub fn expect_same(showroom: Showroom, model: Model) {
  for shop in 0..6 {
    for line in Line.all {
      priority = showroom.standing("{shop}").priority(line.name, model.now)
      expect (-priority.recent_waits, Int(priority.first_looks)) == model.rank(shop, line)
    }

    expect showroom.rivals_of("{shop}")
      == Set.of([0, 1, 2, 3, 4, 5].filter(other => model.compete(shop, other)).map(id => "{id}"))
  }

  for style, expected in model.styles {
    rotation = showroom.rotation("{style}")
    expect rotation.ends == expected.ends
      and (rotation.stage() is :withdrawn) == expected.is_withdrawn
    expect rotation.wave == expected.wave
    is_running = expected.ends is some(ends) and model.now < ends
    for shop in 0..6 {
      holds = expected.holders.has(shop)
      expect rotation.holders.has("{shop}") == holds
      expect showroom.is_previewing("{shop}", "{style}", model.now) == (holds and is_running)
      expect rotation.served.get("{shop}") == expected.first_wave_of(shop)
      expect showroom.has_exclusive("{shop}", "{style}") == expected.exclusives.has(shop)
    }
  }
}

pub fn open_street(listings: [Listing]) -> (Showroom, Model) {
  var showroom = Showroom.new(), model = Model { now: Moment.from_seconds(1_800_000_000) }
  for shop, listing in listings {
    showroom.set_profile("{shop}", listing.profile())
    model.shops.push(ModelShop { listing })
  }

  (showroom, model)
}
