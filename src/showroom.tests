// These compare the showroom with a slow model, which is written from README.md's words and calls
// none of the showroom's code. Its six shops stand on one street, in blocks 600 m apart.
import bytes { Bytes }
import time
import ./boutique { Code, Price }
import ./customers { CustomerKey }
import ./order { Units }
import ./state

type Shop = Int where 0 <= it <= 5
type Block = Int where 0 <= it <= 7
type Person = Int where 0 <= it <= 11
type Days = Int where 0 <= it <= 70
type Reach = Int where 0 <= it <= 3
type Line = coats | hats
type Tier = Int where 0 <= it <= 2

// A shop's profile. Its radius takes in `reach` blocks each way, and its prices go from `cheapest`
// to `span` above that, or have no top.
data Listing {
  block: Block,
  reach: Reach = 1,
  lines: List<Line> = [:coats],
  cheapest: Tier = 0,
  span: Tier? = none,
}

type Step =
  | move(Shop, Block, carries_hats: Bool)
  | relist(Shop, Listing)
  | upload(Shop, List<Person>)
  | agree(Shop, Shop, Bool)
  | post(Line, price: Tier)
  | correct(style: u8, price: Tier)
  | end_wave(style: u8)
  | withdraw(style: u8)
  | confirm_exclusive(style: u8, Shop)
  | look_again(style: u8, Shop)
  | pass(Days)

data ModelWait { line: Line, at: Moment, is_cleared: Bool = false }

data ModelShop {
  listing: Listing,
  customers: Set<Int> = Set(),
  waits: List<ModelWait> = [],  // all that it has ever had
  first_looks: List<Moment> = [],
}

data ModelStyle {
  line: Line,
  price: Int,
  holders: List<Int> = [],
  wave: Int = 0,
  served: List<(Int, Int)> = [],  // each shop's previews that weren't cut short, with their waves
  exclusives: List<Int> = [],
  ends: Moment? = none,  // none once it's over
  is_withdrawn: Bool = false,
  run: Int? = none,
}

// Its lists have the units of size "0" and of size "1".
data ModelOrder {
  shop: Int,
  style: Int,
  price: Int,
  revision: Int,
  status: Text,
  asked: [Int; 2],
  given: [Int; 2] = [0, 0],
}

data Model {
  now: Moment,
  shops: List<ModelShop> = [],
  agreements: Set<(Int, Int)> = Set(),
  styles: List<ModelStyle> = [],
  orders: List<ModelOrder> = [],  // from the latest placing
}

fn Model.compete(self, a: Int, b: Int) -> Bool {
  (first, second) = (@shops[a], @shops[b])
  common = first.customers.intersection(second.customers).size
  blocks_apart = (first.listing.block - second.listing.block).abs()
  a != b
    and (blocks_apart <= first.listing.reach
      or blocks_apart <= second.listing.reach
      or (common > 0
        and (common * 5 >= first.customers.size or common * 5 >= second.customers.size))
      or @agreements.has((a, b))
      or @agreements.has((b, a)))
}

fn season_of(moment: Moment) -> Int {
  time.date(moment).year * 2 + (time.date(moment).month - 1) / 6
}

// The lower goes first.
fn Model.rank(self, shop: Int, line: Line) -> (Int, Int) {
  var recent = 0, later = @now
  for wait in reverse @shops[shop].waits {
    if later - wait.at >= 24h * 30 { break }
    if wait.line == line and not wait.is_cleared { recent += 1 }
    later = wait.at
  }

  (-recent, @shops[shop].first_looks.count(look => season_of(look) == season_of(@now)))
}

fn Listing.carries(self, line: Line, price: Int) -> Bool {
  is_too_dear = @span is some(span) and price > @cheapest + span
  @lines.has(line) and price >= @cheapest and not is_too_dear
}

fn Model.is_offered(self, style: Int, shop: Int) -> Bool {
  @shops[shop].listing.carries(@styles[style].line, @styles[style].price)
    and not @styles[style].exclusives.any(other => @compete(shop, other))
}

fn ModelStyle.first_wave_of(self, shop: Int) -> Int? {
  @served.first_where(((other, _)) => other == shop)?.1
}

fn ModelStyle.close_wave(edit self) {
  @served += @holders.map(shop => (shop, @wave))
  (@holders, @ends) = ([], none)
}

fn Model.waiting(self, style: Int) -> List<Int> {
  List.filled_by(6, shop => shop).filter(shop => {
    @is_offered(style, shop)
      and @styles[style].first_wave_of(shop) is none
      and not @styles[style].holders.has(shop)
  })
}

fn Model.open_wave(edit self, style: Int, holders: List<Int>) {
  wave = @styles[style].wave + 1
  @styles[style] = ModelStyle { ..@styles[style], wave, holders, ends: @now + 48h }
}

fn Model.deal(edit self, style: Int, is_first: Bool) {
  @styles[style].close_wave()
  (waiting, line) = (@waiting(style), @styles[style].line)
  var wave = List<Int>()
  for shop in waiting.sorted_by(shop => @shops[shop].first_looks.last() else Moment.epoch()) {
    if not waiting.any(
      other => @compete(shop, other) and (wave.has(other) or @rank(other, line) < @rank(shop, line))
    ) {
      wave.push(shop)
    }
  }

  for shop in waiting {
    if is_first and not wave.has(shop) {
      @shops[shop].waits.push(ModelWait { line, at: @now })
    } else if is_first {
      if waiting.any(other => not wave.has(other) and @compete(shop, other)) {
        for edit wait in @shops[shop].waits {
          if wait.line == line { wait.is_cleared = true }
        }
      }

      @shops[shop].first_looks.push(@now)
    }
  }

  if not wave.is_empty() { @open_wave(style, wave) }
}

fn Model.withdraw(edit self, style: Int) {
  @styles[style].close_wave()
  @styles[style].is_withdrawn = true
}

// Returns the request's answer. The caller discards the model if that's a refusal.
fn Model.look_again(edit self, style: Int, shop: Int) -> Str {
  if @styles[style].is_withdrawn { return "withdrawn" }
  if @styles[style].ends is some(ends) and @now >= ends { @deal(style, is_first: false) }
  ModelStyle { line, price, holders, exclusives, .. } = copy @styles[style]
  if holders.has(shop) { return "ok" }
  (has_ended, is_first) = (@styles[style].ends is none, @styles[style].first_wave_of(shop) is none)
  if is_first and not has_ended { return "not_had_yet" }
  if not @shops[shop].listing.carries(line, price) { return "not_suited" }
  if exclusives.any(other => @compete(shop, other)) { return "rival_has_exclusive" }
  if holders.any(other => @compete(shop, other)) { return "rival_has_preview" }
  if has_ended and not is_first {
    @open_wave(style, [shop])
    return "ok"
  }

  if @waiting(style)
      .any(other => @compete(shop, other) and @rank(other, line) < @rank(shop, line)) {
    return "rival_is_waiting"
  }

  if has_ended { @open_wave(style, [shop]) } else { @styles[style].holders.push(shop) }
  "ok"
}

// Exclusives push their rivals out of every wave, and then the edited shop gives way.
fn Model.settle(edit self, edited: Int) {
  for style in 0..@styles.size {
    ModelStyle { holders, exclusives, .. } = copy @styles[style]
    allowed = holders.filter(shop => not exclusives.any(other => @compete(shop, other)))
    @styles[style].holders =
      allowed.filter(shop => shop != edited or not allowed.any(other => @compete(shop, other)))
  }
}

fn Listing.profile(self) -> Profile {
  Profile {
    name: "Shop",
    latitude: F64(@block) * 0.0054,
    longitude: 0.0,
    radius_m: @reach * 600 + 400,
    categories: Line.all.filter(line => @lines.has(line)).map(line => Code(line.name)),
    min_price: @cheapest,
    max_price: @span.map(span => Price(@cheapest + span)),
  }
}

fn Model.pick_style(self, pick: u8) -> Int? {
  if @styles.is_empty() { none } else { Int(pick) % @styles.size }
}

fn take_step(edit showroom: Showroom, edit model: Model, step: Step) {
  match step {
    :move(shop, block, carries_hats) => {
      lines: List<Line> = if carries_hats { [:coats, :hats] } else { [:coats] }
      take_step(edit showroom, edit model, :relist(shop, Listing { block, lines }))
    }
    :relist(shop, listing) => {
      showroom.set_profile("{shop}", listing.profile())
      model.shops[shop].listing = listing
      model.settle(shop)
    }
    :upload(shop, people) => {
      showroom.set_customers("{shop}", Upload.of(people.map(person => CustomerKey("{person}"))))
      model.shops[shop].customers = Set.of(people.map(person => Int(person)))
      model.settle(shop)
    }
    :agree(holder, rival, is_agreed) => {
      if holder == rival {
        expect showroom.set_agreement("{holder}", "{rival}", is_agreed) fails error.Error {
          status: 400,
          ..,
        }

        return
      }

      showroom.set_agreement("{holder}", "{rival}", is_agreed)
      if is_agreed {
        model.agreements.add((holder, rival))
      } else {
        model.agreements.swap_remove((holder, rival))
      }

      model.settle(rival)
    }
    :post(line, price) => {
      id = "{model.styles.size}"
      style = Style { name: "Style", category: Code(line.name), price, sizes: ["0", "1"] }
      if not model.shops.any(shop => shop.listing.carries(line, price)) {
        var draft = copy showroom  // The store discards a change that fails.
        expect draft.post_style(id, style, model.now) fails error.Error { status: 409, .. }
        return
      }

      showroom.post_style(id, style, model.now)
      model.styles.push(ModelStyle { line, price })
      model.deal(model.styles.size - 1, is_first: true)
    }
    :correct(pick, price) => {
      style = model.pick_style(pick) else return
      showroom.correct_style("{style}", Correction { name: "Corrected", price })
      model.styles[style].price = price
    }
    :end_wave(pick) => {
      style = model.pick_style(pick) else return
      showroom.advance("{style}", model.now)
      if model.styles[style].ends is not none { model.deal(style, is_first: false) }
    }
    :withdraw(pick) => {
      style = model.pick_style(pick) else return
      showroom.withdraw_style("{style}")
      model.withdraw(style)
    }
    :confirm_exclusive(pick, shop) => {
      style = model.pick_style(pick) else return
      exclusives = copy model.styles[style].exclusives
      is_barred = exclusives.any(other => model.compete(shop, other))
        or model.orders_of(style, "confirmed").any(order => model.compete(shop, order.shop))
      if not exclusives.has(shop) and is_barred {
        expect showroom.confirm_exclusive("{style}", "{shop}") fails error.Error { status: 409, .. }
        return
      }

      showroom.confirm_exclusive("{style}", "{shop}")
      model.styles[style].exclusives.push(shop)
      model.settle(shop)
    }
    :look_again(pick, shop) => {
      style = model.pick_style(pick) else return
      var draft = copy showroom, expected = copy model
      answer = answer_to(() => draft.give_second_look("{style}", "{shop}", model.now))
      expect answer == expected.look_again(style, shop)
      if answer == "ok" { (showroom, model) = (draft, expected) }
    }
    :pass(days) => model.now += 24h * days + 1s
  }
}

fn expect_same(showroom: Showroom, model: Model) {
  for shop in 0..6 {
    for line in Line.all {
      priority = showroom.standing("{shop}").priority(line.name, model.now)
      expect (-priority.recent_waits, Int(priority.first_looks)) == model.rank(shop, line)
    }

    expect showroom.rivals_of("{shop}")
      == Set.of([0, 1, 2, 3, 4, 5].filter(other => model.compete(shop, other)).map(id => "{id}"))
  }

  for style, expected in model.styles {
    rotation = showroom.rotation("{style}")
    expect rotation.ends == expected.ends and rotation.is_withdrawn() == expected.is_withdrawn
    expect rotation.wave == expected.wave
    is_running = expected.ends is some(ends) and model.now < ends
    for shop in 0..6 {
      holds = expected.holders.has(shop)
      expect rotation.holders.has("{shop}") == holds
      expect showroom.is_previewing("{shop}", "{style}", model.now) == (holds and is_running)
      expect rotation.served.get("{shop}") == expected.first_wave_of(shop)
      expect showroom.has_exclusive("{shop}", "{style}") == expected.exclusives.has(shop)
    }
  }
}

fn open_street(listings: [Listing]) -> (Showroom, Model) {
  var showroom = Showroom.new(), model = Model { now: Moment.from_seconds(1_800_000_000) }
  for shop, listing in listings {
    showroom.set_profile("{shop}", listing.profile())
    model.shops.push(ModelShop { listing })
  }

  (showroom, model)
}

fn expect_same_history(listings: [Listing], steps: List<Step>) {
  var (showroom, model) = open_street(listings)
  for step in [Step.post(:coats, price: 1)] + steps + [Step.post(:coats, price: 1)] {
    take_step(edit showroom, edit model, step)
    expect_same(showroom, model)
  }

  // Whatever came before, seven more waves take a style to everyone who may have it. If its waves
  // have ended, staff only have to ask for those who missed it.
  for style in 0..model.styles.size {
    if model.styles[style].is_withdrawn { continue }
    if model.styles[style].ends is none {
      for shop in model.waiting(style) {
        _ = answer_to(() => showroom.give_second_look("{style}", "{shop}", model.now))
      }
    }

    for _ in 0..7 { showroom.advance("{style}", model.now) }
    rotation = showroom.rotation("{style}")
    expect rotation.ends is none
    for shop in 0..6 {
      if model.is_offered(style, shop) { expect rotation.served.has("{shop}") }
    }
  }
}

// Shops that carry the same coats are the ones that most often have to wait for each other.
test "the showroom deals as the model does" (blocks: [Block; 6], steps: List<Step>) {
  expect_same_history(blocks.map(block => Listing { block }), steps)
}

test "the showroom deals as the model does to shops of any radius and range" (
  listings: [Listing; 6],
  steps: List<Step>,
) {
  expect_same_history(listings, steps)
}

type ShortHistory = List<Step> where it.size <= 200

// In few of those do rivals share both lines, so here every shop carries both.
test "the showroom counts waits by category as the model does" (
  blocks: [Block; 6],
  steps: ShortHistory,
) {
  history = steps.flat_map(step => [step, Step.post(:hats, price: 1)])
  expect_same_history(blocks.map(block => Listing { block, lines: [:coats, :hats] }), history)
}

// Few histories ask for a second look of a shop that has had the style, so here every shop asks
// after each step.
test "the showroom gives second looks as the model does" (blocks: [Block; 6], steps: List<Step>) {
  everyone = List.filled_by(6, shop => Step.look_again(0, shop))
  history = ([Step.end_wave(0)] + steps).flat_map(step => [step] + everyone)
  expect_same_history(blocks.map(block => Listing { block }), history)
}

// In few of those does a shop miss every wave, so here all but one are away as the first wave ends.
test "a style reaches the shops that missed its waves" (
  blocks: [Block; 6],
  steps: List<Step>,
  asking: List<Shop>,
) {
  leaving = List.filled_by(5, shop => Step.relist(shop, Listing { block: 0, lines: [] }))
  returning = List.filled_by(5, shop => Step.move(shop, blocks[shop], carries_hats: true))
  looks = asking.map(shop => Step.look_again(0, shop))
  history = leaving + [Step.end_wave(0), Step.end_wave(0)] + returning + steps + looks
  expect_same_history(blocks.map(block => Listing { block }), history)
}

test "however the shops stand, none has to wait for six styles in a row" (blocks: [Block; 6]) {
  var (showroom, model) = open_street(blocks.map(block => Listing { block }))
  for round in 0..24 {
    take_step(edit showroom, edit model, :post(:coats, price: 1))
    for _ in 0..6 { take_step(edit showroom, edit model, :end_wave(u8(round))) }
    model.now += 24h
    if round < 5 { continue }
    for shop in 0..6 {
      expect model.now - showroom.standing("{shop}").last_first_look <= 24h * 6
    }
  }
}

data Range { lines: List<Line>, from: Tier, to: Tier }

// This says what the rotation is for, and knows nothing of waits or how they're counted.
test "two rivals alternate on a category's styles that suit both, whatever else each carries" (
  ranges: [Range; 2],
  posts: List<(Line, Tier)>,
) {
  var showroom = Showroom.new(), profiles = List<Profile>()
  for shop, range in ranges {
    profiles.push(Profile {
      ..Listing { block: 0, lines: range.lines }.profile(),
      min_price: min(range.from, range.to),
      max_price: max(range.from, range.to),
    })

    showroom.set_profile("{shop}", profiles[shop])
  }

  var last_waves = Map<Line, Set<Text>>()
  for number, (line, price) in posts + posts {
    style = Style { name: "Style", category: Code(line.name), price }
    suited = profiles.count(profile => style.suits(profile))
    if suited == 0 { continue }
    showroom.post_style("{number}", style, Moment.from_seconds(1_800_000_000 + number))
    if suited == 1 { continue }
    wave = showroom.rotation("{number}").holders
    expect wave.size == 1 and some(wave) != last_waves.get(line)
    last_waves[line] = wave
  }
}

// Nor does this. Each shop carries any of the lines, and they're posted in any order.
test "the rivals in one street take turns in each category, whatever is posted in the others" (
  carried: [List<Line>; 4],
  posts: List<Line>,
) {
  var (showroom, model) = open_street(carried.map(lines => Listing { block: 0, lines }))
  var firsts = Map<Line, List<Text>>()
  for number, line in posts + posts + posts {
    rivals = carried.count(lines => lines.has(line))
    if rivals == 0 { continue }
    style = Style { name: "Style", category: Code(line.name), price: 1 }
    showroom.post_style("{number}", style, model.now + 1s * number)

    // Nobody is first again until all the others have been.
    [first] = showroom.rotation("{number}").holders.keys() else panic("they're all rivals")
    edit earlier = firsts.get_or_insert(line, [])
    expect not earlier.last_items(rivals - 1).has(first)
    earlier.push(first)
    showroom.withdraw_style("{number}")  // or a long history would pass the limit on previews
  }
}

// ## Orders

type Made = Int where 0 <= it <= 12
type Count = Int where 0 <= it <= 3

// Requests usually name the current price or revision, and are out of date if `seen` is 2. An
// order is picked from those that there are.
type Trade =
  | deal(Step)
  | place(style: u8, Shop, [Count; 2], seen: Tier)
  | cancel(order: u8)
  | confirm_order(order: u8, part: [Count; 2]?, seen: Tier, price: Tier?)
  | decline(order: u8, seen: Tier, Declinable)
  | set_run(style: u8, Made?)
  | give_exclusive(order: u8, Shop)

fn Model.orders_of(self, style: Int, status: Str) -> List<ModelOrder> {
  @orders.filter(order => order.style == style and order.status == status)
}

fn Model.pick_order(self, pick: u8) -> Int? {
  if @orders.is_empty() { none } else { Int(pick) % @orders.size }
}

fn Model.is_over_run(self, style: Int, run: Int?, more: Int) -> Bool {
  run is some(made) and @orders_of(style, "confirmed").sum(order => order.given.sum()) + more > made
}

// This and the next return the request's answer.
fn Model.place(edit self, shop: Int, style: Int, price: Int, asked: [Int; 2]) -> Str {
  is_running = @styles[style].ends is some(ends) and @now < ends
  if not is_running or not @styles[style].holders.has(shop) { return "404" }
  earlier = @orders.filter(order => order.shop == shop and order.style == style)
  if earlier.any(order => order.status == "confirmed") { return "wrong_status" }
  if price != @styles[style].price { return "price_changed" }
  revision = earlier.sum(order => order.revision) + 1
  @orders.retain(order => not earlier.has(order))
  @orders.insert(0, ModelOrder { shop, style, price, revision, status: "requested", asked })
  "ok"
}

fn Model.confirm_order(edit self, at: Int, revision: Int, given: [Int; 2], named: Int?) -> Str {
  order = copy @orders[at]
  ModelStyle { exclusives, run, price, .. } = copy @styles[order.style]
  if revision != order.revision { return "order_changed" }
  if given[0] > order.asked[0] or given[1] > order.asked[1] { return "400" }
  if order.status != "requested" { return "wrong_status" }
  if (named else price) != order.price { return "price_changed" }
  if exclusives.any(other => @compete(order.shop, other)) { return "rival_has_exclusive" }
  if @is_over_run(order.style, run, given.sum()) { return "over_run" }
  @orders[at] = ModelOrder { ..order, status: "confirmed", given }
  "ok"
}

fn by_size(counts: [Int; 2]) -> Quantities? {
  var quantities = Map<Text, Units>()
  for size, count in counts {
    if count > 0 { quantities["{size}"] = count }
  }

  Quantities.of(quantities)
}

// A conflict's code, any other refusal's status, or "ok".
fn answer_to(request: fn() fails error.Error) -> Text {
  request() catch refusal {
    return if refusal.status == 409 { refusal.client_code() } else { "{refusal.status}" }
  }

  "ok"
}

fn trade(edit showroom: Showroom, edit model: Model, step: Trade) {
  match step {
    :deal(dealing_step) => take_step(edit showroom, edit model, dealing_step)
    :place(pick, shop, counts, seen) => {
      style = model.pick_style(pick) else return
      asked = [counts[0] + 1, Int(counts[1])]
      price = model.styles[style].price + seen / 2
      placing = Placing { price, quantities: by_size(asked) else panic("it has a unit") }
      expect answer_to(() => showroom.place_order("{shop}", "{style}", placing, model.now))
        == model.place(shop, style, price, asked)
    }
    :cancel(pick) => {
      edit order = model.orders[model.pick_order(pick) else return]
      answer = answer_to(() => showroom.cancel_order("{order.shop}", "{order.style}"))
      expect answer == if order.status == "requested" { "ok" } else { "wrong_status" }
      if answer == "ok" { order.status = "cancelled" }
    }
    :confirm_order(pick, counts, seen, price) => {
      at = model.pick_order(pick) else return
      ModelOrder { shop, style, revision, asked, .. } = copy model.orders[at]
      given = if counts is some(part) { [Int(part[0]), Int(part[1])] } else { asked }
      quantities = by_size(given) else return
      part = if counts is none { none } else { some(quantities) }
      sent = revision - seen / 2
      expect answer_to(() => showroom.confirm_order("{shop}", "{style}", sent, part, price))
        == model.confirm_order(at, sent, given, price)
    }
    :decline(pick, seen, status) => {
      edit order = model.orders[model.pick_order(pick) else return]
      revision = order.revision - seen / 2
      answer = answer_to(() => {
        showroom.decline_order("{order.shop}", "{order.style}", revision, status)
      })

      is_as_seen = order.status == status.name
      expect answer
        == if seen == 2 { "order_changed" } else if is_as_seen { "ok" } else { "wrong_status" }
      if answer == "ok" { (order.status, order.given) = ("declined", [0, 0]) }
    }
    :set_run(pick, units) => {
      style = model.pick_style(pick) else return
      answer = answer_to(() => showroom.set_run("{style}", units))
      expect answer == if model.is_over_run(style, units, 0) { "over_run" } else { "ok" }
      if answer == "ok" { model.styles[style].run = units }
    }
    :give_exclusive(pick, shop) => {
      style = model.orders[model.pick_order(pick) else return].style
      take_step(edit showroom, edit model, :confirm_exclusive(u8(style), shop))
    }
  }
}

fn ModelOrder.counted(self) -> [Int; 2] {
  if @status == "confirmed" { @given } else { @asked }
}

fn expect_same_list(page: store.Page<OrderView>, expected: [ModelOrder]) {
  expect page.items.size == expected.size
  for at, order in expected {
    shown = page.items[at]
    expect (shown.boutique, shown.style) == ("{order.shop}", "{order.style}")
    expect shown.status.name == order.status and shown.revision == order.revision
    expect some(shown.quantities) == by_size(order.asked)
    expect shown.confirmed_quantities == by_size(order.given)
    expect shown.details.price == order.price and shown.total == order.price * order.counted().sum()
  }
}

fn expect_same_orders(showroom: Showroom, model: Model) {
  expect_same_list(showroom.all_orders(none, none, "", 1000), model.orders)
  for shop in 0..6 {
    own = model.orders.filter(order => order.shop == shop)
    expect_same_list(showroom.orders_of("{shop}", "", 1000), own)
  }

  for style, expected in model.styles {
    totals = showroom.totals("{style}")
    expect showroom.run("{style}").confirmed == totals.confirmed.units
    expect totals.run == expected.run
      and totals.confirmed.units <= (totals.run else Int.max_value())
    for (status, sum) in [
      (Status.requested, totals.requested),
      (Status.confirmed, totals.confirmed),
    ] {
      orders = model.orders_of(style, status.name)
      expect_same_list(showroom.all_orders("{style}", status, "", 1000), orders)
      expect sum.quantities
        == Map.of([0, 1], size => ("{size}", orders.sum(it => it.counted()[size])))
      expect sum.units == orders.sum(order => order.counted().sum())
      expect sum.total == orders.sum(order => order.price * order.counted().sum())
    }
  }
}

// It begins with orders from two waves, so that rivals have some, and confirms one. The model's
// waves know nothing of orders or runs, so this also shows that those change no wave or standing.
test "the showroom takes orders as the model does" (blocks: [Block; 6], steps: List<Trade>) {
  var (showroom, model) = open_street(blocks.map(block => Listing { block }))
  everyone = List.filled_by(6, shop => Trade.place(0, shop, [1, 2], seen: 0))
  opening = [Trade.deal(:post(:coats, price: 1))] + everyone + [Trade.deal(:end_wave(0))] + everyone
  for step in opening { trade(edit showroom, edit model, step) }
  trade(edit showroom, edit model, :confirm_order(0, none, seen: 0, price: none))
  for step in steps {
    trade(edit showroom, edit model, step)
    expect_same(showroom, model)
    expect_same_orders(showroom, model)
  }
}

// ## Limits

data SavedRow is Bytes { style: Text, rotation: Rotation }

test "every running wave fits in one change, however full its lists are" {
  ids = List.filled_by(max_boutiques, number => number.zero_pad(40))
  (everyone, now) = (Set.of(ids), Moment.from_seconds(1_800_000_000))

  // Second looks can make everyone both a holder and served, and can add any number of waves.
  last_wave = Size(1 << 56)
  fullest = Rotation {
    posted_at: now,
    wave: last_wave,
    ends: now,
    holders: everyone,
    served: Map.of(ids, id => (id, last_wave)),
    cut_short: everyone,
    exclusives: everyone,
  }

  // The edited boutique and its customers take well under a megabyte more.
  size = bytes.encode(SavedRow { style: "0".repeat(32), rotation: fullest }).size
  expect size * max_running + 1_000_000 <= state.store_options.max_change_bytes
}

test "a second look can't start a wave while 1,000 styles are in preview, but can join one" {
  var (showroom, model) = open_street([Listing { block: 0 }])
  coat = Style { name: "Coat", category: "coats", price: 1 }
  showroom.post_style("ended", coat, model.now)
  showroom.advance("ended", model.now)
  for number in 0..1000 { showroom.post_style("{number}", coat, model.now) }
  expect answer_to(() => showroom.give_second_look("ended", "0", model.now)) == "too_many_styles"

  showroom.set_profile("1", Listing { block: 7 }.profile())
  expect answer_to(() => showroom.give_second_look("ended", "1", model.now)) == "too_many_styles"
  showroom.advance("0", model.now)
  showroom.give_second_look("0", "0", model.now)
  expect showroom.rotation("0").holders == Set.of(["0", "1"])

  // A style that's revived takes up a place like any other.
  showroom.withdraw_style("1")
  showroom.give_second_look("ended", "0", model.now)
  expect answer_to(() => showroom.post_style("extra", coat, model.now)) == "too_many_styles"
}
