// These tests break each rule in rules.stet on purpose. The routes never do, so nothing else
// would notice if a rule were weakened.
import ./boutique { Profile }
import ./order { Placing }
import ./style { Correction }

const shop = Profile { name: "Shop", latitude: 45.0, longitude: 9.0, categories: ["coats"] }
const loden = Style { name: "Coat", category: "coats", price: 1 }
const now = Moment.epoch()

// Ann and Bo buy for boutiques of the same names. Ann has sent one message about the coat, and has
// ordered it.
fn usual_state() -> State {
  var state = State {}
  for id in ["ann", "bo"] {
    state.buyers.put(id, BuyerAccount { boutique: id, invited_by: "sam" })
  }

  state.showroom.set_profile("ann", shop)
  state.showroom.post_style("coat", loden, now)
  add_message(edit state, 1)
  place_order(edit state)
  state
}

// Adds a buyer's message to Ann's conversation.
fn add_message(edit state: State, number: Int, owner: Str = "ann") {
  message = Message { sender: :buyer, text: "Hello", sent_at: now }
  state.messages.put(("ann", "coat", number), Private(owner, message))
}

fn place_order(edit state: State) {
  placing = Placing { price: 1, quantities: Map.of_pairs([("one", 1)]) }
  state.showroom.place_order("ann", "coat", placing, now)
}

const callers: List<(Text, Int)> = [
  ("ann", buyer_role),
  ("bo", buyer_role),
  ("sam", staff_role),
  ("boss", lowest_admin_role),
]

// Which of the callers the rules allow to make the edit.
fn who_may(before: State, make_edit: fn(edit State) fails error.Error) -> List<Text> {
  var after = copy before, allowed = List<Text>()
  make_edit(edit after)
  for (user_id, role) in callers {
    var tx = saved_state.fake_tx(user_id, now, role)
    saved_state.run_rules(before, after, edit tx)
    if tx.broken_rule is none { allowed.push(user_id) }
  }

  allowed
}

const only_staff: List<Text> = ["sam", "boss"]
const ann_and_staff: List<Text> = ["ann", "sam", "boss"]

// ## Boutiques, styles and runs

test "only staff can change a boutique" {
  for id in ["ann", "cy"] {
    renamed = Profile { ..shop, name: "Renamed" }
    expect who_may(usual_state(), state => state.showroom.set_profile(id, renamed)) == only_staff
  }
}

test "only staff can post or correct a style" {
  before = usual_state()
  correction = Correction { name: "Loden", price: 1 }
  expect who_may(before, state => state.showroom.post_style("another", loden, now)) == only_staff
  expect who_may(before, state => state.showroom.correct_style("coat", correction)) == only_staff
}

test "only staff can change a run" {
  expect who_may(usual_state(), state => state.showroom.set_run("coat", 5)) == only_staff
}

// ## Accounts

test "only staff can say who buys for a boutique" {
  account = BuyerAccount { boutique: "bo", invited_by: "sam" }
  expect who_may(usual_state(), state => state.buyers.put("ann", account)) == only_staff
}

test "only staff can say who invited staff" {
  account = StaffAccount { invited_by: "boss" }
  expect who_may(usual_state(), state => state.staff.put("sam", account)) == only_staff
}

test "older invitations to staff stay ended" {
  before = State { has_lost_lowest_admin: true }
  expect who_may(before, state => state.has_lost_lowest_admin = false).is_empty()
}

// ## Conversations

test "a conversation is between one boutique and the showroom" {
  before = usual_state()
  opened = Conversation { size: 1, last_sender: :buyer, last_sent_at: now }
  key: ConversationKey = ("ann", "coat")
  (for_ann, for_bo) = (Private("ann", opened), Private("bo", opened))
  expect who_may(before, state => state.conversations.put(key, for_ann)) == ann_and_staff
  expect who_may(before, state => state.conversations.put(key, for_bo)).is_empty()
}

test "only its two sides add to a conversation, and nobody edits it" {
  before = usual_state()
  expect who_may(before, state => add_message(edit state, 2)) == ann_and_staff
  expect who_may(before, state => add_message(edit state, 2, owner: "bo")).is_empty()
  expect who_may(before, state => state.messages.remove(("ann", "coat", 1))).is_empty()
}

fn add_messages(edit state: State, count: Int) {
  for number in 2..2 + count { add_message(edit state, number) }
}

test "a boutique's buyers send at most 2,000 messages a day" {
  before = usual_state()
  expect who_may(before, state => add_messages(edit state, 1999)) == ann_and_staff
  expect who_may(before, state => add_messages(edit state, 2000)) == only_staff

  // Nor can a route save a buyer's message so that it isn't counted.
  uncounted = each(
    Message { sender: :showroom, text: "Hello", sent_at: now },
    Message { sender: :buyer, text: "Hello", sent_at: now + 24h },
  )

  row = Private("ann", uncounted)
  expect who_may(before, state => state.messages.put(("ann", "coat", 2), row)) == only_staff
}

// ## Orders

test "only its buyers place or cancel an order, and only staff decide" {
  before = usual_state()
  expect who_may(before, state => place_order(edit state)) == ["ann"]
  expect who_may(before, state => state.showroom.cancel_order("ann", "coat")) == ["ann"]
  expect who_may(before, state => state.showroom.confirm_order("ann", "coat", 1, none, none))
    == only_staff
  expect who_may(before, state => state.showroom.decline_order("ann", "coat", 1, :requested))
    == only_staff
}

test "a confirmed order can only be declined" {
  var before = usual_state()
  before.showroom.confirm_order("ann", "coat", 1, none, none)
  expect who_may(before, state => state.showroom.decline_order("ann", "coat", 1, :confirmed))
    == only_staff
  expect who_may(before, state => {
    state.showroom.decline_order("ann", "coat", 1, :confirmed)
    place_order(edit state)
    state.showroom.confirm_order("ann", "coat", 2, none, none)
  }).is_empty()
}
