// Taking boutiques' orders, against a limited run.
part of showroom

import ./boutique { Price }
import ./order { Declinable, OrderView, Placing, Quantities, Status, wrong_status }
import ./run { RunUnits, Sum, Totals }

pub fn Showroom.order(self, boutique: Str, style: Str) -> Order {
  error.found(@orders.get((boutique, style)))
}

fn Showroom.is_confirmed(self, boutique: Str, style: Str) -> Bool {
  @orders.read((boutique, style), order => order.status is :confirmed) == some(true)
}

// The latest placing comes first, here and in `all_orders`.
pub fn Showroom.orders_of(self, boutique: Str, cursor: Str, limit: Int) -> store.Page<OrderView> {
  // Each item is one of the boutique's own.
  claim if succeeds {
    every item in result.items {
      any style: Text {
        @orders.row((boutique, style)) is some(order) and identical(item, order.view())
      }
    }
  }

  rows = @orders.all_by(it => it.own_latest).under(boutique).reversed()
  rows.page(cursor, limit, ((_, style), _) => @order(boutique, style).view())
}

pub fn Showroom.all_orders(
  self,
  style: Text?,
  status: Status?,
  cursor: Str,
  limit: Int,
) -> store.Page<OrderView> {
  rows = @orders.all_by(it => it.latest).under((style else "", status?.name else "")).reversed()
  rows.page(cursor, limit, (_, order) => order.view())
}

// Places an order or replaces it. Any style that the boutique isn't previewing gets the same 404,
// whether or not it exists.
pub fn Showroom.place_order(edit self, boutique: Str, style: Str, placing: Placing, now: Moment) {
  // The order is at the price that the buyer saw, for what they asked.
  claim if succeeds {
    @orders.row((boutique, style)) is some(order)
      and order.details.price == placing.price
      and identical(order.quantities, placing.quantities)
  }

  if not @is_previewing(boutique, style, now) { fail error.not_found() }
  details = @style(style)
  placing.check_against(details)

  earlier = @orders.get((boutique, style))
  if earlier?.status == some(:confirmed) { fail wrong_status() }
  if placing.price != details.price {
    fail error.conflict("the style's price has changed", code: "price_changed")
  }

  (number, own_number) = @next_numbers(boutique)
  @orders.put((boutique, style), Order {
    boutique,
    style,
    details,
    placed_at: now,
    revision: (earlier?.revision else 0) + 1,
    status: :requested,
    quantities: placing.quantities,
    confirmed_quantities: none,
    number,
    own_number,
  })
}

// The numbers of the boutique's next placing, among everyone's and among its own.
fn Showroom.next_numbers(self, boutique: Str) -> (Size, Size) {
  latest = @orders.all_by(it => it.latest).under(("", "")).reversed().limit(1).values()
  own_latest = @orders.all_by(it => it.own_latest).under(boutique).reversed().limit(1).values()
  ((latest.first()?.number else 0) + 1, (own_latest.first()?.own_number else 0) + 1)
}

pub fn Showroom.cancel_order(edit self, boutique: Str, style: Str) {
  order = @order(boutique, style).cancelled()
  @orders.put((boutique, style), order)
}

pub fn Showroom.confirm_order(
  edit self,
  boutique: Str,
  style: Str,
  revision: Int,
  part: Quantities?,
  price: Price?,
) {
  // It confirms what staff chose, from the revision that they saw, and no more than was asked.
  claim if succeeds {
    @orders.row((boutique, style)) is some(order)
      and order.revision == revision
      and order.confirmed_quantities is some(given)
      and identical(given, part else order.quantities)
      and every size, units in given { units <= (order.quantities.get(size) else 0) }
  }

  // It confirms that order alone, at the price that staff named, or else at the style's.
  claim @orders.differs_only_at(old @orders, (boutique, style))
  claim if succeeds {
    @orders.row((boutique, style)) is some(order)
      and some(order.details.price) == (price else @styles.row(style)?.price)
  }

  order = @order(boutique, style).confirmed(revision, part, price else @style(style).price)
  @rotation(style).check_no_exclusive(@rivals_of(boutique))
  @add_confirmed(style, order.confirmed_units())
  @orders.put((boutique, style), order)
}

pub fn Showroom.decline_order(
  edit self,
  boutique: Str,
  style: Str,
  revision: Int,
  seen: Declinable,
) {
  // It declines that order alone, and only if it's as staff saw it.
  claim @orders.differs_only_at(old @orders, (boutique, style))
  claim if succeeds {
    (old @orders).row((boutique, style)) is some(was)
      and was.revision == revision
      and was.status == seen.status
      and @orders.row((boutique, style))?.status == some(:declined)
  }

  earlier = @order(boutique, style)
  order = earlier.declined(revision, seen)
  @add_confirmed(style, -earlier.confirmed_units())
  @orders.put((boutique, style), order)
}

// ## Runs

fn Showroom.run(self, style: Str) -> Run { @runs.get(style) else Run {} }

fn Showroom.add_confirmed(edit self, style: Str, units: Int) {
  run = @run(style)
  @runs.put(style, Run.checked(run.units, run.confirmed + units))
}

pub fn Showroom.set_run(edit self, style: Str, units: RunUnits?) {
  claim if succeeds { @runs.row(style) is some(run) and run.units == units }

  // It's only refused if there's no such style, or more has been confirmed.
  claim if fails and (old self).keeps_within_runs() and @styles.row(style) is not none {
    units is some(made) and made < @units_sold(style)
  }

  if not @styles.has(style) { fail error.not_found() }
  @runs.put(style, Run.checked(units, @run(style).confirmed))
}

pub fn Showroom.totals(self, style: Str) -> Totals {
  sizes = @style(style).sizes
  orders = @orders.all_by(it => it.latest).under((style, "")).values()
  Totals {
    run: @run(style).units,
    requested: Sum.of(orders, :requested, sizes),
    confirmed: Sum.of(orders, :confirmed, sizes),
  }
}
