// How many units of a style will be made, and how many have been ordered.
import error
import json { Json }
import ./order { Order, Status, units_in }
import ./style { Sizes }

pub type RunUnits = Int where it >= 0

// `units` is none if there's no limit. `confirmed` counts the units in the style's confirmed
// orders.
pub data Run { units: RunUnits? = none, confirmed: Size = 0 }
  where confirmed <= (units else confirmed)

pub fn Run.checked(units: RunUnits?, confirmed: Size) -> Run {
  if units is some(made) and confirmed > made {
    fail error.conflict("more units would be confirmed than made", code: "over_run")
  }

  Run { units, confirmed }
}

pub data Sum { quantities: Map<Text, Int>, units: Int = 0, total: Int = 0 }
pub data Totals { run: Int?, requested: Sum, confirmed: Sum }
pub Totals is Json { writes_null = true }

// Adds up the orders that have this status.
pub fn Sum.of(orders: [Order], status: Status, sizes: Sizes) -> Sum {
  var sum = Sum { quantities: Map.of(sizes, size => (Text(size), 0)) }
  for order in orders {
    if order.status != status { continue }
    quantities = order.current_quantities()
    for size, units in quantities { sum.quantities[size] += units }
    sum.units += units_in(quantities)
    sum.total += order.total()
  }

  sum
}
