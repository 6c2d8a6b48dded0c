// Orders, from the buyer's side and from the showroom's, and the runs that limit them.
import error
import json { Json }
import server/http { Request, Response, SignedIn, Staff }
import server/verbs { Verbs }
import ../boutique { Code, Price }
import ../order { Declinable, OrderView, Placing, Quantities, Status }
import ../run { RunUnits, Totals }
import ../state { database }
import ./paging { Page, Paging }

pub fn add_routes(edit router: http.Router<Text>) {
  router.read("GET /orders", list_own)
  router.read("GET /orders/:style", show_own)
  router.write("PUT /orders/:style", place)
  router.write("POST /orders/:style/cancel", cancel)

  router.read("GET /showroom/orders", list_all)
  router.write("POST /showroom/orders/:boutique/:style/confirm", confirm)
  router.write("POST /showroom/orders/:boutique/:style/decline", decline)
  router.write("PUT /showroom/styles/:style/run", set_run)
  router.read("GET /showroom/styles/:style/totals", show_totals)
}

fn list_own(caller: SignedIn<Text>, request: Request, paging: Paging) -> Page<OrderView> {
  database.read(request, state => {
    Page.of(state.own_orders(state.buyer(caller), paging.from, paging.limit))
  })
}

fn show_own(caller: SignedIn<Text>, request: Request, style: Str) -> OrderView {
  database.read(request, state => state.own_order(state.buyer(caller), style))
}

fn place(caller: SignedIn<Text>, request: Request, style: Str, placing: Placing) -> Response {
  database.write(request, caller, (state, tx) => {
    buyer = state.buyer_to_write(caller, tx)
    http.json_of(200, state.place_order(buyer, style, placing, tx.now))
  })
}

fn cancel(caller: SignedIn<Text>, request: Request, style: Str) -> Response {
  database.write(request, caller, (state, tx) => {
    buyer = state.buyer_to_write(caller, tx)
    http.json_of(200, state.cancel_order(buyer, style))
  })
}

data Filter is http.Query { style: Text?, status: Status? }

fn list_all(
  staff: Staff<Text>,
  request: Request,
  filter: Filter,
  paging: Paging,
) -> Page<OrderView> {
  database.read(request, state => {
    showroom = state.showroom_for(staff)
    Page.of(showroom.all_orders(filter.style, filter.status, paging.from, paging.limit))
  })
}

// `revision` and `status` are those that staff saw. `price` is the one that they accept, and by
// default is the style's.
data Confirmation is Json { revision: Int, quantities: Quantities?, price: Price? }
data Refusal is Json { revision: Int, status: Declinable = :requested }

fn confirm(
  staff: Staff<Text>,
  request: Request,
  boutique: Code,
  style: Str,
  sent: Confirmation,
) -> Response {
  database.write(request, staff, (state, _) => {
    state.showroom_for(staff)
      .confirm_order(boutique, style, sent.revision, sent.quantities, sent.price)
    http.json_of(200, state.showroom_for(staff).order(boutique, style).view())
  })
}

fn decline(
  staff: Staff<Text>,
  request: Request,
  boutique: Code,
  style: Str,
  sent: Refusal,
) -> Response {
  database.write(request, staff, (state, _) => {
    state.showroom_for(staff).decline_order(boutique, style, sent.revision, sent.status)
    http.json_of(200, state.showroom_for(staff).order(boutique, style).view())
  })
}

// Null lifts the limit, but leaving `units` out doesn't.
data NewRun is Json { units: RunUnits?? }

fn set_run(staff: Staff<Text>, request: Request, style: Str, sent: NewRun) -> Response {
  units = error.check_field("units", sent.units, "is needed")
  database.write(request, staff, (state, _) => {
    state.showroom_for(staff).set_run(style, units)
    http.json_of(200, state.showroom_for(staff).totals(style))
  })
}

fn show_totals(staff: Staff<Text>, request: Request, style: Str) -> Totals {
  database.read(request, state => state.showroom_for(staff).totals(style))
}
