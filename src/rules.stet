// The rules that every change follows, whichever route or job makes it. A change that breaks a
// `keeps_rule` is refused, and each `proved require` shows that no route or job makes such a
// change.
part of state

pub State is saved_state.Stored {
  keeps_members = true

  fn rules(before: State, after: State, edit tx: Tx) {
    // A new table won't compile until it's listed here.
    State {
      showroom,
      buyers: _,
      staff: _,
      has_lost_lowest_admin: _,
      conversations: _,
      messages: _,
    } = after

    keep_catalog_rules(before.showroom, showroom, edit tx)
    keep_account_rules(before, after, edit tx)
    keep_conversation_rules(before, after, edit tx)
    keep_order_rules(before, after, edit tx)

    // The showroom's promises are only proved, and never run. guarantees.stet explains each one.
    if not tx.skips_proof {
      spec was = before.showroom
      proved require if was.keeps_rivals_apart() { showroom.keeps_rivals_apart() }
      proved require showroom.deals_in_turn(was, tx.now)
      proved require showroom.skips_nobody(was)
      proved require showroom.counts_truly(was, tx.now)
      proved require showroom.keeps_styles_over(was)
      proved require if was.has_every_style() { showroom.has_every_style() }
      proved require showroom.keeps_exclusives(was)
      proved require showroom.honors_exclusives(was)
      proved require if was.keeps_within_runs() { showroom.keeps_within_runs() }
      proved require showroom.keeps_terms(was, tx.now)
      proved require showroom.orders_stand_apart(was)

      // A correction changes no standing, preview, exclusive or message.
      proved require if showroom.has_corrected(was) {
        showroom.is_only_corrected(was) and identical(after, State { ..before, showroom })
      }

      // Only staff give a second look, and it changes no standing, order or run.
      proved require if showroom.has_given_second_look(was) {
        is_by_staff(tx) and showroom.is_only_dealt(was)
      }
    }
  }
}

fn is_by_staff(tx: Tx) -> Bool { tx.role >= staff_role }

// Whether the table is as it was, or else it's staff who changed it.
fn is_left_to_staff<R: Owned + Copy + Equal>(
  before: store.Table<Text, R>,
  after: store.Table<Text, R>,
  tx: Tx,
) -> Bool {
  is_by_staff(tx) or after.all_changes(before, (_, _, _) => false)
}

// ## Boutiques, styles and runs

fn keep_catalog_rules(before: Showroom, after: Showroom, edit tx: Tx) {
  staff_edit_boutiques = tx.keeps_rule(
    "only staff can change a boutique",
    is_left_to_staff(before.boutiques, after.boutiques, tx),
  )
  proved require staff_edit_boutiques

  staff_edit_styles = tx.keeps_rule(
    "only staff can post or correct a style",
    is_left_to_staff(before.styles, after.styles, tx),
  )
  proved require staff_edit_styles

  staff_set_runs =
    tx.keeps_rule("only staff can change a run", is_left_to_staff(before.runs, after.runs, tx))
  proved require staff_set_runs
}

// ## Accounts

fn keep_account_rules(before: State, after: State, edit tx: Tx) {
  staff_assign_buyers = tx.keeps_rule(
    "only staff can say who buys for a boutique",
    is_left_to_staff(before.buyers, after.buyers, tx),
  )
  proved require staff_assign_buyers

  staff_record_inviters = tx.keeps_rule(
    "only staff can say who invited staff",
    is_left_to_staff(before.staff, after.staff, tx),
  )
  proved require staff_record_inviters

  old_invitations_stay_ended = tx.keeps_rule(
    "older invitations to staff stay ended",
    after.has_lost_lowest_admin or not before.has_lost_lowest_admin,
  )
  proved require old_invitations_stay_ended
}

// ## Conversations

fn keep_conversation_rules(before: State, after: State, edit tx: Tx) {
  (is_staff, own_boutique) = (is_by_staff(tx), before.buyers.get(tx.user_id)?.boutique)
  conversations_are_private = tx.keeps_rule(
    "a conversation is between one boutique and the showroom",
    after.conversations.all_changes(before.conversations, ((boutique, _), _, row) => {
      row?.owner == some(boutique) and (is_staff or own_boutique == some(boutique))
    }),
  )
  proved require conversations_are_private

  messages_are_only_added = tx.keeps_rule(
    "only its two sides add to a conversation, and nobody edits it",
    after.messages.all_changes(before.messages, ((boutique, _, _), was, row) => {
      was is none and row?.owner == some(boutique) and (is_staff or own_boutique == some(boutique))
    }),
  )
  proved require messages_are_only_added

  // Messages are never removed, so without this one buyer could use up everyone's memory.
  floods_are_stopped = tx.keeps_rule(
    "a boutique's buyers send at most 2,000 messages a day",
    is_staff or after.messages.all_changes(before.messages, ((boutique, _, _), _, _) => {
      before.sent_on_day(boutique, tx.now) < after.sent_on_day(boutique, tx.now) <= 2000
    }),
  )
  proved require floods_are_stopped
}

// ## Orders

fn keep_order_rules(before: State, after: State, edit tx: Tx) {
  (is_staff, own_boutique) = (is_by_staff(tx), before.buyers.get(tx.user_id)?.boutique)
  orders = after.showroom.orders
  buyers_ask_and_staff_decide = tx.keeps_rule(
    "only its buyers place or cancel an order, and only staff decide",
    orders.all_changes(before.showroom.orders, ((boutique, _), _, row) => {
      match row?.status {
        some(:requested) | some(:cancelled) => own_boutique == some(boutique)
        some(:confirmed) | some(:declined) => is_staff
        none => false
      }
    }),
  )
  proved require buyers_ask_and_staff_decide

  confirmed_orders_are_firm = tx.keeps_rule(
    "a confirmed order can only be declined",
    orders.all_changes(before.showroom.orders, (_, was, row) => {
      was?.status != some(:confirmed) or row?.status == some(:declined)
    }),
  )
  proved require confirmed_orders_are_firm
}
