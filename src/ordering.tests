// These compare the showroom's orders with a slow model, which is written from README.md's words
// and calls none of the showroom's code. It builds on wave_model.tests.
import ./order { Units }
import ./wave_model {
  Block, Listing, Model, ModelStyle, Shop, Step, Tier, answer_to, expect_same, give_exclusive,
  open_street, take_step,
}

type Made = Int where 0 <= it <= 12
type Count = Int where 0 <= it <= 3

// When a caller saw the price or the revision that they name, and how far off it is. Two of the
// three are current, so that most requests get past that check.
table Seen    | drift: Int {
  just_now    | 0
  lately      | 0
  out_of_date | 1
}

// An order is picked from those that there are.
type Trade =
  | deal(Step)
  | place(style: u8, Shop, [Count; 2], Seen)
  | cancel(order: u8)
  | confirm_order(order: u8, part: [Count; 2]?, Seen, price: Tier?)
  | decline(order: u8, Seen, Declinable)
  | set_run(style: u8, Made?)
  | give_exclusive(order: u8, Shop)

// Its lists have the units of size "0" and of size "1".
data ModelOrder {
  shop: Int,
  style: Int,
  price: Int,
  revision: Int,
  status: Text,
  asked: [Int; 2],
  given: [Int; 2] = [0, 0],
}

data OrderModel {
  waves: Model,
  orders: List<ModelOrder> = [],  // from the latest placing
  runs: Map<Int, Int?> = Map(),   // by style
}

fn OrderModel.run_of(self, style: Int) -> Int? { try @runs.get(style) }

fn OrderModel.orders_of(self, style: Int, status: Str) -> List<ModelOrder> {
  @orders.filter(order => order.style == style and order.status == status)
}

fn OrderModel.pick_order(self, pick: u8) -> Int? {
  if @orders.is_empty() { none } else { Int(pick) % @orders.size }
}

fn OrderModel.is_over_run(self, style: Int, run: Int?, more: Int) -> Bool {
  run is some(made) and @orders_of(style, "confirmed").sum(order => order.given.sum()) + more > made
}

// This and the next return the request's answer.
fn OrderModel.place(edit self, shop: Int, style: Int, price: Int, asked: [Int; 2]) -> Str {
  is_running = @waves.styles[style].ends is some(ends) and @waves.now < ends
  if not is_running or not @waves.styles[style].holders.has(shop) { return "404" }
  earlier = @orders.filter(order => order.shop == shop and order.style == style)
  if earlier.any(order => order.status == "confirmed") { return "wrong_status" }
  if price != @waves.styles[style].price { return "price_changed" }
  revision = earlier.sum(order => order.revision) + 1
  @orders.retain(order => not earlier.has(order))
  @orders.insert(0, ModelOrder { shop, style, price, revision, status: "requested", asked })
  "ok"
}

fn OrderModel.confirm_order(
  edit self,
  at: Int,
  revision: Int,
  given: [Int; 2],
  named: Int?,
) -> Str {
  order = copy @orders[at]
  ModelStyle { exclusives, price, .. } = copy @waves.styles[order.style]
  if revision != order.revision { return "order_changed" }
  if given[0] > order.asked[0] or given[1] > order.asked[1] { return "400" }
  if order.status != "requested" { return "wrong_status" }
  if (named else price) != order.price { return "price_changed" }
  if exclusives.any(other => @waves.compete(order.shop, other)) { return "rival_has_exclusive" }
  if @is_over_run(order.style, @run_of(order.style), given.sum()) { return "over_run" }
  @orders[at] = ModelOrder { ..order, status: "confirmed", given }
  "ok"
}

fn by_size(counts: [Int; 2]) -> Quantities? {
  var quantities = Map<Text, Units>()
  for size, count in counts {
    if count > 0 { quantities["{size}"] = count }
  }

  Quantities.of(quantities)
}

fn trade(edit showroom: Showroom, edit model: OrderModel, step: Trade) {
  match step {
    :deal(:confirm_exclusive(pick, shop)) => {
      style = model.waves.pick_style(pick) else return
      buyers = model.orders_of(style, "confirmed").map(order => order.shop)
      give_exclusive(edit showroom, edit model.waves, style, shop, with_confirmed_orders: buyers)
    }
    :deal(dealing_step) => take_step(edit showroom, edit model.waves, dealing_step)
    :place(pick, shop, counts, seen) => {
      style = model.waves.pick_style(pick) else return
      asked = [counts[0] + 1, Int(counts[1])]
      price = model.waves.styles[style].price + seen.drift
      placing = Placing { price, quantities: by_size(asked) else panic("it has a unit") }
      expect answer_to(() => showroom.place_order("{shop}", "{style}", placing, model.waves.now))
        == model.place(shop, style, price, asked)
    }
    :cancel(pick) => {
      edit order = model.orders[model.pick_order(pick) else return]
      answer = answer_to(() => showroom.cancel_order("{order.shop}", "{order.style}"))
      expect answer == if order.status == "requested" { "ok" } else { "wrong_status" }
      if answer == "ok" { order.status = "cancelled" }
    }
    :confirm_order(pick, counts, seen, price) => {
      at = model.pick_order(pick) else return
      ModelOrder { shop, style, revision, asked, .. } = copy model.orders[at]
      given = if counts is some(part) { [Int(part[0]), Int(part[1])] } else { asked }
      quantities = by_size(given) else return
      part = if counts is none { none } else { some(quantities) }
      sent = revision - seen.drift
      expect answer_to(() => showroom.confirm_order("{shop}", "{style}", sent, part, price))
        == model.confirm_order(at, sent, given, price)
    }
    :decline(pick, seen, status) => {
      edit order = model.orders[model.pick_order(pick) else return]
      revision = order.revision - seen.drift
      answer = answer_to(() => {
        showroom.decline_order("{order.shop}", "{order.style}", revision, status)
      })

      is_as_seen = order.status == status.name
      expect answer
        == if seen is :out_of_date {
          "order_changed"
        } else if is_as_seen {
          "ok"
        } else {
          "wrong_status"
        }

      if answer == "ok" { (order.status, order.given) = ("declined", [0, 0]) }
    }
    :set_run(pick, units) => {
      style = model.waves.pick_style(pick) else return
      answer = answer_to(() => showroom.set_run("{style}", units))
      expect answer == if model.is_over_run(style, units, 0) { "over_run" } else { "ok" }
      if answer == "ok" { model.runs[style] = units }
    }
    :give_exclusive(pick, shop) => {
      style = model.orders[model.pick_order(pick) else return].style
      trade(edit showroom, edit model, :deal(:confirm_exclusive(u8(style), shop)))
    }
  }
}

fn ModelOrder.counted(self) -> [Int; 2] {
  if @status == "confirmed" { @given } else { @asked }
}

fn expect_same_list(page: store.Page<OrderView>, expected: [ModelOrder]) {
  expect page.items.size == expected.size
  for at, order in expected {
    shown = page.items[at]
    expect (shown.boutique, shown.style) == ("{order.shop}", "{order.style}")
    expect shown.status.name == order.status and shown.revision == order.revision
    expect some(shown.quantities) == by_size(order.asked)
    expect shown.confirmed_quantities == by_size(order.given)
    expect shown.details.price == order.price and shown.total == order.price * order.counted().sum()
  }
}

fn expect_same_orders(showroom: Showroom, model: OrderModel) {
  expect_same_list(showroom.all_orders(none, none, "", 1000), model.orders)
  for shop in 0..6 {
    own = model.orders.filter(order => order.shop == shop)
    expect_same_list(showroom.orders_of("{shop}", "", 1000), own)
  }

  for style in 0..model.waves.styles.size {
    totals = showroom.totals("{style}")
    expect showroom.run("{style}").confirmed == totals.confirmed.units
    expect totals.run == model.run_of(style)
      and totals.confirmed.units <= (totals.run else Int.max_value())
    for (status, sum) in [
      (Status.requested, totals.requested),
      (Status.confirmed, totals.confirmed),
    ] {
      orders = model.orders_of(style, status.name)
      expect_same_list(showroom.all_orders("{style}", status, "", 1000), orders)
      expect sum.quantities
        == Map.of([0, 1], size => ("{size}", orders.sum(it => it.counted()[size])))
      expect sum.units == orders.sum(order => order.counted().sum())
      expect sum.total == orders.sum(order => order.price * order.counted().sum())
    }
  }
}

// It begins with orders from two waves, so that rivals have some, and confirms one. The model's
// waves know nothing of orders or runs, so this also shows that those change no wave or standing.
test "the showroom takes orders as the model does" (blocks: [Block; 6], steps: List<Trade>) {
  var (showroom, waves) = open_street(blocks.map(block => Listing { block }))
  var model = OrderModel { waves }
  everyone = List.filled_by(6, shop => Trade.place(0, shop, [1, 2], :just_now))
  opening = [Trade.deal(:post(:coats, price: 1))] + everyone + [Trade.deal(:end_wave(0))] + everyone
  for step in opening { trade(edit showroom, edit model, step) }
  trade(edit showroom, edit model, :confirm_order(0, none, :just_now, price: none))
  for step in steps {
    trade(edit showroom, edit model, step)
    expect_same(showroom, model.waves)
    expect_same_orders(showroom, model)
  }
}
