// One boutique's talk with the showroom about one style.
import json { Json }
import time
import server/private_rows { Private }
import server/store

pub type MessageText = Text
  where not it.is_blank() and it.char_count() <= 2000, "must be 1 to 2000 characters"

pub type Side = buyer | showroom
pub Side is Json

pub data Message { sender: Side, text: MessageText, sent_at: Moment }
pub data Conversation { size: Size, last_sender: Side, last_sent_at: Moment }

// A boutique's id, and a style's.
pub type ConversationKey = (Text, Text)

pub data ConversationIndexes {
  latest: store.Index<Moment>,
  own_latest: store.Index<(Text, Moment)>,
}

pub ConversationIndexes is store.Indexes<ConversationKey, Private<Conversation>> {
  fn add_keys(edit self, _key: ConversationKey, stored: Private<Conversation>) {
    @latest.add(stored.read_for_index(@latest).last_sent_at)
    @own_latest.add((stored.owner, stored.read_for_index(@own_latest).last_sent_at))
  }
}

// A boutique's id, a style's, and the message's number in their conversation.
pub type MessageKey = (Text, Text, Int)

// What each boutique's buyers have sent on each day, in UTC.
pub data MessageIndexes { from_buyers: store.Index<(Text, time.Date)> }

pub MessageIndexes is store.Indexes<MessageKey, Private<Message>> {
  fn add_keys(edit self, key: MessageKey, stored: Private<Message>) {
    message = stored.read_for_index(@from_buyers)
    if message.sender is :buyer { @from_buyers.add((key.0, time.date(message.sent_at))) }
  }
}
