// These tests break each rule in `State.rules` on purpose. The routes never do, so nothing else
// would notice if a rule were weakened.
import ./boutique { Profile }
import ./order { Placing }
import ./style { Correction }

const shop = Profile { name: "Shop", latitude: 45.0, longitude: 9.0, categories: ["coats"] }

fn add_message(edit state: State, boutique: Str, number: Int, owner: Str) {
  message = Message { sender: :buyer, text: "Hello", sent_at: Moment.epoch() }
  state.messages.put((boutique, "coat", number), Private(owner, message))
}

// Whether the rules allow the edit, where Ann and Bo are buyers and Ann has sent one message.
fn is_allowed(user_id: Str, role: Int, make_edit: fn(edit State)) -> Bool {
  var before = State {}
  for id in ["ann", "bo"] {
    before.buyers.put(id, BuyerAccount { boutique: id, invited_by: "sam" })
  }

  add_message(edit before, "ann", 1, owner: "ann")
  var after = copy before, tx = saved_state.fake_tx(user_id, Moment.epoch(), role)
  make_edit(edit after)
  saved_state.run_rules(before, after, edit tx)
  tx.broken_rule is none
}

test "only staff can change a boutique" {
  expect is_allowed("sam", staff_role, state => state.showroom.set_profile("ann", shop))
  expect not is_allowed("ann", 0, state => state.showroom.set_profile("ann", shop))
}

test "only staff can post or correct a style" {
  var before = State {}
  before.showroom.set_profile("ann", shop)
  coat = Style { name: "Lodne", category: "coats", price: 1 }
  before.showroom.post_style("coat", coat, Moment.epoch())

  var after = copy before
  if each(true, false) {
    after.showroom.post_style("another", coat, Moment.epoch())
  } else {
    after.showroom.correct_style("coat", Correction { name: "Loden", price: 1 })
  }

  role = each(0, staff_role)
  var tx = saved_state.fake_tx("someone", Moment.epoch(), role)
  saved_state.run_rules(before, after, edit tx)
  expect (tx.broken_rule is none) == (role == staff_role)
}

test "only staff can say who buys for a boutique" {
  account = BuyerAccount { boutique: "bo", invited_by: "sam" }
  expect is_allowed("sam", staff_role, state => state.buyers.put("ann", account))
  expect not is_allowed("ann", 0, state => state.buyers.put("ann", account))
}

test "only staff can say who invited staff" {
  account = StaffAccount { invited_by: "boss" }
  expect is_allowed("boss", admin_role, state => state.staff.put("sam", account))
  expect not is_allowed("ann", 0, state => state.staff.put("sam", account))
}

test "older invitations to staff stay ended" {
  var tx = saved_state.fake_tx("boss", Moment.epoch(), admin_role)
  saved_state.run_rules(State { has_lost_lowest_admin: true }, State {}, edit tx)
  expect tx.broken_rule is not none
}

test "a conversation is between one boutique and the showroom" {
  opened = Conversation { size: 1, last_sender: :buyer, last_sent_at: Moment.epoch() }
  key: ConversationKey = ("ann", "coat")
  (for_ann, for_bo) = (Private("ann", opened), Private("bo", opened))
  expect is_allowed("ann", 0, state => state.conversations.put(key, for_ann))
  expect not is_allowed("bo", 0, state => state.conversations.put(key, for_ann))
  expect not is_allowed("sam", staff_role, state => state.conversations.put(key, for_bo))
}

test "only its two sides add to a conversation, and nobody edits it" {
  expect is_allowed("ann", 0, state => add_message(edit state, "ann", 2, owner: "ann"))
  expect is_allowed("sam", staff_role, state => add_message(edit state, "ann", 2, owner: "ann"))
  expect not is_allowed("bo", 0, state => add_message(edit state, "ann", 2, owner: "ann"))
  expect not is_allowed("ann", 0, state => add_message(edit state, "ann", 2, owner: "bo"))
  expect not is_allowed("sam", staff_role, state => state.messages.remove(("ann", "coat", 1)))
}

fn add_messages(edit state: State, count: Int) {
  for number in 2..2 + count { add_message(edit state, "ann", number, owner: "ann") }
}

test "a boutique's buyers send at most 2,000 messages a day" {
  expect is_allowed("ann", 0, state => add_messages(edit state, 1999))
  expect not is_allowed("ann", 0, state => add_messages(edit state, 2000))

  // Nor can a route save a buyer's message so that it isn't counted.
  uncounted = each(
    Message { sender: :showroom, text: "Hello", sent_at: Moment.epoch() },
    Message { sender: :buyer, text: "Hello", sent_at: Moment.epoch() + 24h },
  )

  row = Private("ann", uncounted)
  expect not is_allowed("ann", 0, state => state.messages.put(("ann", "coat", 2), row))
}

// ## Orders

fn place_order(edit state: State) {
  placing = Placing { price: 1, quantities: Map.of_pairs([("one", 1)]) }
  state.showroom.place_order("ann", "coat", placing, Moment.epoch())
}

// Ann has ordered the coat, and Bo buys for another boutique.
fn with_order() -> State {
  var state = State {}
  for id in ["ann", "bo"] {
    state.buyers.put(id, BuyerAccount { boutique: id, invited_by: "sam" })
  }

  state.showroom.set_profile("ann", shop)
  state.showroom.post_style(
    "coat",
    Style { name: "Coat", category: "coats", price: 1 },
    Moment.epoch(),
  )
  place_order(edit state)
  state
}

// Which of Ann, Bo and Sam, who is staff, the rules allow to make the edit.
fn who_may(before: State, make_edit: fn(edit State) fails error.Error) -> List<Text> {
  var after = copy before, allowed = List<Text>()
  make_edit(edit after)
  for (user_id, role) in [("ann", 0), ("bo", 0), ("sam", staff_role)] {
    var tx = saved_state.fake_tx(user_id, Moment.epoch(), role)
    saved_state.run_rules(before, after, edit tx)
    if tx.broken_rule is none { allowed.push(user_id) }
  }

  allowed
}

test "only its buyers place or cancel an order, and only staff decide" {
  before = with_order()
  expect who_may(before, state => place_order(edit state)) == ["ann"]
  expect who_may(before, state => state.showroom.cancel_order("ann", "coat")) == ["ann"]
  expect who_may(before, state => state.showroom.confirm_order("ann", "coat", 1, none, none))
    == ["sam"]
  expect who_may(before, state => state.showroom.decline_order("ann", "coat", 1, :requested))
    == ["sam"]
}

test "a confirmed order can only be declined" {
  var before = with_order()
  before.showroom.confirm_order("ann", "coat", 1, none, none)
  expect who_may(before, state => state.showroom.decline_order("ann", "coat", 1, :confirmed))
    == ["sam"]
  expect who_may(before, state => {
    state.showroom.decline_order("ann", "coat", 1, :confirmed)
    place_order(edit state)
    state.showroom.confirm_order("ann", "coat", 2, none, none)
  }).is_empty()
}

test "only staff can change a run" {
  expect who_may(with_order(), state => state.showroom.set_run("coat", 5)) == ["sam"]
}
