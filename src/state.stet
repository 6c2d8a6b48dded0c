// The stored data, and the rules that every change follows. Each change is on disk before its
// response is sent.
part access, messaging, privacy

import time
import server/jobs
import server/private_rows { Private }
import server/saved_state { Tx }
import server/store
import ./conversation { ConversationIndexes, ConversationKey, MessageIndexes, MessageKey }
import ./showroom { Showroom }

data BuyerAccount { boutique: Text, invited_by: Text }
data StaffAccount { invited_by: Text }

// The fields are private, so routes reach them only through access.stet and messaging.stet.
pub type State {
  showroom: Showroom = Showroom.new(),
  buyers: store.Table<Text, BuyerAccount> = store.Table(),  // by account id
  // Older data has no rows here. Its staff were all invited by an admin of the lowest rank.
  staff: store.Table<Text, StaffAccount> = store.Table(),   // by account id
  has_lost_lowest_admin: Bool = false,
  conversations: store.Table<ConversationKey, Private<Conversation>, store.InMemory, ConversationIndexes> =
    store.Table(),
  messages: store.Table<MessageKey, Private<Message>, store.InMemory, MessageIndexes> =
    store.Table(),
}

pub State is store.Tables

pub const database = saved_state.Database<State>.new()

// An edit that makes a new rivalry may rewrite every running wave, and has to do it in one change.
pub const store_options = saved_state.Options { max_change_bytes: 192 << 20 }

// Deals each style's next wave when its current one ends, for as long as the server runs.
pub fn keep_dealing() {
  jobs.when_due(
    database,
    state => state.showroom.rotations.times(it => it.ends),
    (state, tx, style) => state.showroom.advance(style, tx.now),
  )
}

pub State is saved_state.Stored {
  keeps_members = true

  fn rules(before: State, after: State, edit tx: Tx) {
    // A new table won't compile until it's listed here.
    State { showroom, buyers, staff, has_lost_lowest_admin, conversations, messages } = after
    is_staff = tx.role >= staff_role

    only_staff =
      is_staff or showroom.boutiques.all_changes(before.showroom.boutiques, (_, _, _) => false)
    kept_only_staff = tx.keeps_rule("only staff can change a boutique", only_staff)
    proved require kept_only_staff

    styles_by_staff =
      is_staff or showroom.styles.all_changes(before.showroom.styles, (_, _, _) => false)
    kept_styles_by_staff = tx.keeps_rule("only staff can post or correct a style", styles_by_staff)
    proved require kept_styles_by_staff

    only_invited = is_staff or buyers.all_changes(before.buyers, (_, _, _) => false)
    kept_only_invited = tx.keeps_rule("only staff can say who buys for a boutique", only_invited)
    proved require kept_only_invited

    only_staff_invite = is_staff or staff.all_changes(before.staff, (_, _, _) => false)
    kept_only_staff_invite =
      tx.keeps_rule("only staff can say who invited staff", only_staff_invite)
    proved require kept_only_staff_invite

    stays_lost = has_lost_lowest_admin or not before.has_lost_lowest_admin
    kept_stays_lost = tx.keeps_rule("older invitations to staff stay ended", stays_lost)
    proved require kept_stays_lost

    own_boutique = before.buyers.get(tx.user_id)?.boutique
    only_own = conversations.all_changes(before.conversations, ((boutique, _), _, row) => {
      row?.owner == some(boutique) and (is_staff or own_boutique == some(boutique))
    })

    kept_only_own =
      tx.keeps_rule("a conversation is between one boutique and the showroom", only_own)
    proved require kept_only_own

    only_added = messages.all_changes(before.messages, ((boutique, _, _), was, row) => {
      was is none and row?.owner == some(boutique) and (is_staff or own_boutique == some(boutique))
    })

    kept_only_added =
      tx.keeps_rule("only its two sides add to a conversation, and nobody edits it", only_added)
    proved require kept_only_added

    // Messages are never removed, so without this one buyer could use up everyone's memory.
    within_allowance = is_staff
      or messages.all_changes(before.messages, ((boutique, _, _), _, _) => {
        before.sent_on_day(boutique, tx.now) < after.sent_on_day(boutique, tx.now) <= 2000
      })

    kept_allowance =
      tx.keeps_rule("a boutique's buyers send at most 2,000 messages a day", within_allowance)
    proved require kept_allowance

    orders = showroom.orders
    by_its_side = orders.all_changes(before.showroom.orders, ((boutique, _), _, row) => {
      match row?.status {
        some(:requested) | some(:cancelled) => own_boutique == some(boutique)
        some(:confirmed) | some(:declined) => is_staff
        none => false
      }
    })

    kept_by_its_side =
      tx.keeps_rule("only its buyers place or cancel an order, and only staff decide", by_its_side)
    proved require kept_by_its_side

    stays_confirmed = orders.all_changes(before.showroom.orders, (_, was, row) => {
      was?.status != some(:confirmed) or row?.status == some(:declined)
    })

    kept_stays_confirmed = tx.keeps_rule("a confirmed order can only be declined", stays_confirmed)
    proved require kept_stays_confirmed

    runs_by_staff = is_staff or showroom.runs.all_changes(before.showroom.runs, (_, _, _) => false)
    kept_runs_by_staff = tx.keeps_rule("only staff can change a run", runs_by_staff)
    proved require kept_runs_by_staff

    // No route or job can let a rival of a preview's holder have that preview, or an exclusive.
    if not tx.skips_proof {
      proved require if before.showroom.keeps_rivals_apart() { showroom.keeps_rivals_apart() }

      // Nor start a preview out of turn, stretch one, or tick off a boutique that hasn't had one.
      proved require showroom.deals_in_turn(before.showroom, tx.now)
      proved require showroom.skips_nobody(before.showroom)

      // Each first look and each wait is counted once, and nothing else alters a standing.
      proved require showroom.counts_truly(before.showroom, tx.now)

      // A confirmed exclusive stays confirmed, and a withdrawn style stays withdrawn.
      proved require showroom.keeps_exclusives(before.showroom)
      proved require showroom.keeps_styles_over(before.showroom)

      // Only staff give a second look, and it changes no standing, order or run.
      proved require if showroom.has_given_second_look(before.showroom) {
        is_staff and showroom.is_only_dealt(before.showroom)
      }

      // A correction changes no standing, preview, exclusive or message.
      proved require if showroom.has_corrected(before.showroom) {
        showroom.is_only_corrected(before.showroom)
          and identical(after, State { ..before, showroom })
      }

      // We never confirm more than the run, or against a rival's exclusive or confirmed order.
      proved require if before.showroom.keeps_within_runs() { showroom.keeps_within_runs() }
      proved require showroom.honors_exclusives(before.showroom)

      // Only a placing alters an order's terms, and orders and runs change no wave or standing.
      proved require showroom.keeps_terms(before.showroom, tx.now)
      proved require showroom.orders_stand_apart(before.showroom)

      // A feed never fails for want of a style.
      proved require if before.showroom.has_every_style() { showroom.has_every_style() }
    }
  }
}
