// These tests break each rule in `State.rules` on purpose. The routes never do, so nothing else
// would notice if a rule were weakened.
import ./boutique { Profile }

const shop = Profile { name: "Shop", latitude: 45.0, longitude: 9.0, categories: ["coats"] }

fn is_allowed(user_id: Str, role: Int, make_edit: fn(edit State)) -> Bool {
  before = State {}
  var after = copy before, tx = saved_state.fake_tx(user_id, Moment.epoch(), role)
  make_edit(edit after)
  saved_state.run_rules(before, after, edit tx)
  tx.broken_rule is none
}

test "only staff can change a boutique" {
  expect is_allowed("sam", staff_role, state => state.showroom.set_profile("ann", shop))
  expect not is_allowed("ann", 0, state => state.showroom.set_profile("ann", shop))
}

test "only staff can say who buys for a boutique" {
  account = BuyerAccount { boutique: "bo", invited_by: "sam" }
  expect is_allowed("sam", staff_role, state => state.buyers.put("ann", account))
  expect not is_allowed("ann", 0, state => state.buyers.put("ann", account))
}
