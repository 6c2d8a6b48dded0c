// The stored data. Each change has to pass rules.stet, and is on disk before its response is sent.
part access, accounts, messaging, privacy, rules

import time
import server/jobs
import server/private_rows { Private }
import server/saved_state { Tx }
import server/store
import ./conversation { ConversationIndexes, ConversationKey, MessageIndexes, MessageKey }
import ./showroom { Showroom }

data BuyerAccount { boutique: Text, invited_by: Text }
data StaffAccount { invited_by: Text }

// The fields are private, so routes reach them only through this module's parts.
pub type State {
  showroom: Showroom = Showroom.new(),
  buyers: store.Table<Text, BuyerAccount> = store.Table(),  // by account id
  staff: store.Table<Text, StaffAccount> = store.Table(),   // by account id
  // Whether an admin with `lowest_admin_role` has been removed. Staff in older data have no row in
  // `staff`, and any such admin may have invited them, so this ends their unused invitations.
  has_lost_lowest_admin: Bool = false,
  conversations: store.Table<ConversationKey, Private<Conversation>, store.InMemory, ConversationIndexes> =
    store.Table(),
  messages: store.Table<MessageKey, Private<Message>, store.InMemory, MessageIndexes> =
    store.Table(),
}

pub State is store.Tables

pub const database = saved_state.Database<State>.new()

// An edit that makes a new rivalry may rewrite every running wave, and has to do it in one change.
pub const store_options = saved_state.Options { max_change_bytes: 192 << 20 }

// Deals each style's next wave when its current one ends, for as long as the server runs.
pub fn keep_dealing() {
  jobs.when_due(
    database,
    state => state.showroom.rotations.times(it => it.ends),
    (state, tx, style) => state.showroom.advance(style, tx.now),
  )
}
