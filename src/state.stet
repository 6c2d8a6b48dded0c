// The stored data, and the rules that every change follows. Each change is on disk before its
// response is sent.
part access

import server/jobs
import server/saved_state { Tx }
import server/store
import ./showroom { Showroom }

data BuyerAccount { boutique: Text, invited_by: Text }

// The fields are private, so routes reach them only through access.stet.
pub type State {
  showroom: Showroom = Showroom.new(),
  buyers: store.Table<Text, BuyerAccount> = store.Table(),  // by account id
}

pub State is store.Tables

pub const database = saved_state.Database<State>.new()

// Deals each style's next wave when its current one ends, for as long as the server runs.
pub fn keep_dealing() {
  jobs.when_due(
    database,
    state => state.showroom.rotations.times(it => it.ends),
    (state, tx, style) => state.showroom.deal_next_wave(style, tx.now),
  )
}

pub State is saved_state.Stored {
  keeps_members = true

  fn rules(before: State, after: State, edit tx: Tx) {
    State { showroom, buyers } = after  // A new table won't compile until it's listed here.
    is_staff = tx.role >= staff_role

    only_staff =
      is_staff or showroom.boutiques.all_changes(before.showroom.boutiques, (_, _, _) => false)
    tx.guard_rule("only staff can change a boutique", only_staff)

    only_invited = is_staff or buyers.all_changes(before.buyers, (_, _, _) => false)
    tx.guard_rule("only staff can say who buys for a boutique", only_invited)
  }
}
