// One boutique's order for one style, and how its status may change.
import error
import json { Json }
import server/store
import ./boutique { Price }
import ./style { Style }

const max_total = 1_000_000_000_000

pub type Units = Int where 1 <= it <= 10_000

// By size. A label that the style doesn't have is refused later, and only if it's in preview.
pub type Quantities = Map<Text, Units> where not it.is_empty(), "must have at least one size"

pub fn units_in(quantities: Quantities) -> Int { quantities.values().sum(units => Int(units)) }

// What a buyer sends, with the price that they saw.
pub data Placing { price: Price, quantities: Quantities }
pub Placing is Json

// Fails if the style doesn't come in those sizes, or if the order is too large.
pub fn Placing.check_against(self, style: Style) {
  has_sizes = @quantities.all((size, _) => style.sizes.any(label => label == size))
  error.check(has_sizes, "the style doesn't come in one of those sizes")
  error.check(i128(@price) * units_in(@quantities) <= max_total, "the order's total is too large")
}

pub type Status = requested | confirmed | cancelled | declined
pub Status is Json

// What staff may say that they're declining.
pub table Declinable | status: Status {
  requested          | :requested
  confirmed          | :confirmed
}

pub Declinable is Json

pub data Order {
  boutique: Text,
  style: Text,
  details: Style,  // as it was at the latest placing
  placed_at: Moment,
  revision: Size,
  status: Status,
  quantities: Quantities,
  confirmed_quantities: Quantities?,
  // Placings are numbered, since two may have the same time, and the clock may be set back. A
  // cursor shows its number, so a buyer's list goes by one that counts only their own boutique's.
  number: Size,
  own_number: Size,
} where (status is :confirmed) == (confirmed_quantities is not none)

// A boutique's id, and a style's.
pub type OrderKey = (Text, Text)

// `latest` has each order under every filter that it passes: a style and a status, or "" for any.
pub data OrderIndexes {
  latest: store.Index<(Text, Text, Int)>,
  own_latest: store.Index<(Text, Int)>,
}

pub OrderIndexes is store.Indexes<OrderKey, Order> {
  fn add_keys(edit self, _key: OrderKey, order: Order) {
    @latest.add(("", "", order.number))
    @latest.add(("", order.status.name, order.number))
    @latest.add((order.style, "", order.number))
    @latest.add((order.style, order.status.name, order.number))
    @own_latest.add((order.boutique, order.own_number))
  }
}

pub fn wrong_status() -> error.Error {
  error.conflict("the order's status doesn't allow that", code: "wrong_status")
}

pub fn Order.cancelled(self) -> Order {
  if @status is not :requested { fail wrong_status() }
  Order { ..self, status: :cancelled }
}

// Confirms all that was asked for, or just `part` of it, if it's at the `price` that staff accept.
pub fn Order.confirmed(self, revision: Int, part: Quantities?, price: Price) -> Order {
  @check_revision(revision)
  quantities = part else @quantities
  was_asked =
    quantities.all((size, units) => @quantities.get(size) is some(asked) and units <= asked)
  error.check(was_asked, "only what was asked for can be confirmed")
  if @status is not :requested { fail wrong_status() }
  if price != @details.price {
    fail error.conflict("the order was placed at another price", code: "price_changed")
  }

  Order { ..self, status: :confirmed, confirmed_quantities: quantities }
}

// A confirmation keeps the revision, so staff also say which status they saw.
pub fn Order.declined(self, revision: Int, seen: Declinable) -> Order {
  @check_revision(revision)
  if @status != seen.status { fail wrong_status() }
  Order { ..self, status: :declined, confirmed_quantities: none }
}

fn Order.check_revision(self, seen: Int) {
  if seen != @revision {
    fail error.conflict("the order has been placed again", code: "order_changed")
  }
}

// What's confirmed, or else what was asked for.
pub fn Order.current_quantities(self) -> Quantities { @confirmed_quantities else @quantities }

pub fn Order.confirmed_units(self) -> Int {
  if @confirmed_quantities is some(quantities) { units_in(quantities) } else { 0 }
}

pub fn Order.total(self) -> Int { @details.price * units_in(@current_quantities()) }

// It leaves out the placing's number, which would let a buyer count other boutiques' orders.
pub data OrderView {
  boutique: Text,
  style: Text,
  details: Style,
  placed_at: Moment,
  revision: Int,
  status: Status,
  quantities: Quantities,
  confirmed_quantities: Quantities?,
  total: Int,
}

pub OrderView is Json { writes_null = true }

pub fn Order.view(self) -> OrderView {
  OrderView {
    boutique: @boutique,
    style: @style,
    details: @details,
    placed_at: @placed_at,
    revision: @revision,
    status: @status,
    quantities: @quantities,
    confirmed_quantities: @confirmed_quantities,
    total: @total(),
  }
}
