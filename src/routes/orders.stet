// Orders, from the buyer's side.
import server/http { Request, Response, SignedIn }
import server/verbs { Verbs }
import ../order { OrderView, Placing }
import ../state { database }
import ./paging { Page, Paging }

pub fn add_routes(edit router: http.Router<Text>) {
  router.read("GET /orders", list_own)
  router.read("GET /orders/:style", show_own)
  router.write("PUT /orders/:style", place)
  router.write("POST /orders/:style/cancel", cancel)
}

fn list_own(caller: SignedIn<Text>, request: Request, paging: Paging) -> Page<OrderView> {
  database.read(request, state => {
    Page.of(state.own_orders(state.buyer(caller), paging.from, paging.limit))
  })
}

fn show_own(caller: SignedIn<Text>, request: Request, style: Str) -> OrderView {
  database.read(request, state => state.own_order(state.buyer(caller), style))
}

fn place(caller: SignedIn<Text>, request: Request, style: Str, placing: Placing) -> Response {
  database.write(request, caller, (state, tx) => {
    buyer = state.buyer(caller)
    http.json_of(200, state.place_order(buyer, style, placing, tx.now))
  })
}

fn cancel(caller: SignedIn<Text>, request: Request, style: Str) -> Response {
  database.write(request, caller, (state, _) => {
    buyer = state.buyer(caller)
    http.json_of(200, state.cancel_order(buyer, style))
  })
}
