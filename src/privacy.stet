// Proves that what a buyer is sent depends only on their own boutique's records. Nothing calls this
// code. Each proof makes the calls that its route does, so give a new buyer's route one here.
part of state

import ./boutique { Price }
import ./order { Declinable, Order, Quantities }
import ./run { RunUnits }

// The two states agree on all that the boutique may know at `now`: its previews, orders,
// conversations and exclusives, and how many messages it has sent that day. They may differ in
// anything else, such as the runs, which other boutiques there are, who else holds a style or has
// it exclusively, and what others have ordered, said or been told.
spec fn look_alike(a: State, b: State, boutique: Str, now: Moment) -> Bool {
  same_previews(a.showroom, b.showroom, boutique, now)
    and same_orders(a.showroom, b.showroom, boutique)
    and same_conversations(a, b, boutique)
    and same_messages(a, b, boutique)
    and same_count_today(a, b, boutique, now)
}

spec fn same_previews(a: Showroom, b: Showroom, boutique: Str, now: Moment) -> Bool {
  every style: Text {
    until = a.preview_until(boutique, style, now)
    until == b.preview_until(boutique, style, now)
      and (until is none or identical(a.styles.row(style), b.styles.row(style)))
  }
}

// An order lets a buyer open a conversation, which shows the style's name.
spec fn same_orders(a: Showroom, b: Showroom, boutique: Str) -> Bool {
  every style: Text {
    stored = a.orders.row((boutique, style))
    identical(unnumbered(stored), unnumbered(b.orders.row((boutique, style))))
      and (stored is none or a.styles.row(style)?.name == b.styles.row(style)?.name)
  }
}

spec fn unnumbered(order: Order?) -> Order? { Order { ..try order, number: 0, own_number: 0 } }

spec fn same_conversations(a: State, b: State, boutique: Str) -> Bool {
  every style: Text {
    stored = a.conversations.row((boutique, style))
    identical(stored, b.conversations.row((boutique, style)))
      and a.showroom.is_exclusive_to(boutique, style) == b.showroom.is_exclusive_to(boutique, style)
      and (stored is none
        or a.showroom.styles.row(style)?.name == b.showroom.styles.row(style)?.name)
  }
}

spec fn same_messages(a: State, b: State, boutique: Str) -> Bool {
  every style: Text {
    every number: Int {
      key = (boutique, style, number)
      identical(a.messages.row(key), b.messages.row(key))
    }
  }
}

spec fn same_count_today(a: State, b: State, boutique: Str, now: Moment) -> Bool {
  day: (Text, time.Date) = (boutique, time.date(now))
  a.messages.rows_with(it => it.from_buyers, day).size()
    == b.messages.rows_with(it => it.from_buyers, day).size()
}

// The caller buys for the same boutique in both states, which look alike to it.
spec fn look_alike_to(a: State, b: State, caller: SignedIn<Text>, now: Moment) -> Bool {
  a.buyers.row(caller.id) is some(account)
    and b.buyers.row(caller.id)?.boutique == some(account.boutique)
    and look_alike(a, b, account.boutique, now)
}

// A refusal could give a secret away too, so it's compared like any other reply.
type Outcome<T> = replied(T) | refused(error.Error)

fn outcome<T>(reply: fn() -> T fails error.Error) -> Outcome<T> {
  :replied(reply() catch refusal { return :refused(refusal) })
}

// GET /feed
pub fn feed_tells_nothing(
  a: State,
  b: State,
  caller: SignedIn<Text>,
  now: Moment,
) -> ProofOnly<Bool> fails nothing {
  claim result

  spec are_alike = look_alike_to(a, b, caller, now)
    and a.showroom.has_every_style()
    and b.showroom.has_every_style()
  in_a = outcome(() => a.feed(a.buyer(caller), now))
  in_b = outcome(() => b.feed(b.buyer(caller), now))
  proof if are_alike and in_a is :replied(first) and in_b is :replied(second) {
    same_members_sorted(first, second, (x, y) => is_listed_before(x, y))
  }

  proof_only(not are_alike or identical(in_a, in_b))
}

// Each item of GET /conversations
pub fn conversation_tells_nothing(
  a: State,
  b: State,
  caller: SignedIn<Text>,
  style: Str,
  now: Moment,
) -> ProofOnly<Bool> fails nothing {
  claim result

  in_a = outcome(() => a.conversation_view(a.own_mailbox(caller), style))
  in_b = outcome(() => b.conversation_view(b.own_mailbox(caller), style))
  proof_only(not look_alike_to(a, b, caller, now) or identical(in_a, in_b))
}

// A refusal of GET /conversations/:style/messages. `messages_in` has a claim about its items.
pub fn refused_messages_tell_nothing(
  a: State,
  b: State,
  caller: SignedIn<Text>,
  style: Str,
  cursor: Str,
  limit: Int,
  now: Moment,
) -> ProofOnly<Bool> fails nothing {
  claim result

  in_a = outcome(() => a.messages_in(a.own_mailbox(caller), style, cursor, limit))
  in_b = outcome(() => b.messages_in(b.own_mailbox(caller), style, cursor, limit))
  proof_only(not look_alike_to(a, b, caller, now) or in_a is :replied(_) or identical(in_a, in_b))
}

fn State.outcome_of_reply(
  edit self,
  caller: SignedIn<Text>,
  style: Str,
  text: MessageText,
  now: Moment,
) -> Outcome<MessageView> {
  :replied(@send(@own_mailbox(caller), style, text, now) catch refusal { return :refused(refusal) })
}

// POST /conversations/:style/messages
pub fn replying_tells_nothing(
  edit a: State,
  edit b: State,
  caller: SignedIn<Text>,
  style: Str,
  text: MessageText,
  now: Moment,
) -> ProofOnly<Bool> fails nothing {
  claim result

  spec were_alike = look_alike_to(a, b, caller, now)
  in_a = a.outcome_of_reply(caller, style, text, now)
  in_b = b.outcome_of_reply(caller, style, text, now)
  spec boutique = a.buyers.row(caller.id)?.boutique else ""
  prove if were_alike { identical(in_a, in_b) }
  prove if were_alike {
    identical(a.conversations.row((boutique, style)), b.conversations.row((boutique, style)))
  }

  proof_only(not were_alike or (identical(in_a, in_b) and look_alike_to(a, b, caller, now)))
}

// GET /orders/:style, and each item of GET /orders
pub fn order_tells_nothing(
  a: State,
  b: State,
  caller: SignedIn<Text>,
  style: Str,
  now: Moment,
) -> ProofOnly<Bool> fails nothing {
  claim result

  in_a = outcome(() => a.own_order(a.buyer(caller), style))
  in_b = outcome(() => b.own_order(b.buyer(caller), style))
  proof_only(not look_alike_to(a, b, caller, now) or identical(in_a, in_b))
}

// PUT /orders/:style
pub fn placing_tells_nothing(
  edit a: State,
  edit b: State,
  caller: SignedIn<Text>,
  style: Str,
  placing: Placing,
  now: Moment,
) -> ProofOnly<Bool> fails nothing {
  claim result

  spec were_alike = look_alike_to(a, b, caller, now)
  in_a = outcome(() => a.place_order(a.buyer(caller), style, placing, now))
  in_b = outcome(() => b.place_order(b.buyer(caller), style, placing, now))
  proof_only(not were_alike or (identical(in_a, in_b) and look_alike_to(a, b, caller, now)))
}

// POST /orders/:style/cancel
pub fn cancelling_tells_nothing(
  edit a: State,
  edit b: State,
  caller: SignedIn<Text>,
  style: Str,
  now: Moment,
) -> ProofOnly<Bool> fails nothing {
  claim result

  spec were_alike = look_alike_to(a, b, caller, now)
  in_a = outcome(() => a.cancel_order(a.buyer(caller), style))
  in_b = outcome(() => b.cancel_order(b.buyer(caller), style))
  proof_only(not were_alike or (identical(in_a, in_b) and look_alike_to(a, b, caller, now)))
}

// ## What others do

// Another boutique's reply, or the showroom's answer to it, changes nothing that this one may know.
pub fn others_messages_leave_no_trace(
  edit state: State,
  boutique: Str,
  other: Mailbox,
  style: Str,
  text: MessageText,
  sent_at: Moment,
  now: Moment,
) -> ProofOnly<Bool> fails nothing {
  claim result

  spec before = state
  _ = state.send(other, style, text, sent_at) catch _ {}
  proof_only(other.reader.owner == boutique or look_alike(before, state, boutique, now))
}

// Nor does another's exclusive, unless it ends this one's preview.
pub fn others_exclusives_leave_no_trace(
  edit state: State,
  boutique: Str,
  other: Str,
  style: Str,
  now: Moment,
) -> ProofOnly<Bool> fails nothing {
  claim result

  spec before = state
  spec is_affected = other == boutique
    or (state.showroom.holds(boutique, style) and state.showroom.are_rivals(other, boutique))
  state.showroom.confirm_exclusive(style, other) catch _ {}
  proof_only(is_affected or look_alike(before, state, boutique, now))
}

// Nor does another's second look, unless it deals a wave that was overdue.
pub fn others_second_looks_leave_no_trace(
  edit state: State,
  boutique: Str,
  other: Str,
  style: Str,
  now: Moment,
) -> ProofOnly<Bool> fails nothing {
  claim result

  spec before = state
  spec is_overdue =
    not state.showroom.is_over(style) and state.showroom.running_until(style, now) is none
  state.showroom.give_second_look(style, other, now) catch _ {}
  proof_only(other == boutique or is_overdue or look_alike(before, state, boutique, now))
}

pub type OrderChange =
  | place(Placing, Moment)
  | cancel
  | confirm(Int, Quantities?, Price?)
  | decline(Int, Declinable)

// Nor does any change to another's order.
pub fn others_orders_leave_no_trace(
  edit state: State,
  boutique: Str,
  other: Str,
  style: Str,
  change: OrderChange,
  now: Moment,
) -> ProofOnly<Bool> fails nothing {
  claim result

  spec before = state
  match change {
    :place(placing, at) => state.showroom.place_order(other, style, placing, at) catch _ {}
    :cancel => state.showroom.cancel_order(other, style) catch _ {}
    :confirm(revision, part, price) => state.showroom.confirm_order(
      other, style, revision, part, price,
    ) catch _ {}
    :decline(revision, seen) => state.showroom.decline_order(
      other, style, revision, seen,
    ) catch _ {}
  }

  proof_only(other == boutique or look_alike(before, state, boutique, now))
}

// Nor does a run.
pub fn runs_leave_no_trace(
  edit state: State,
  boutique: Str,
  style: Str,
  units: RunUnits?,
  now: Moment,
) -> ProofOnly<Bool> fails nothing {
  claim result

  spec before = state
  state.showroom.set_run(style, units) catch _ {}
  proof_only(look_alike(before, state, boutique, now))
}
