// Reading and adding to conversations. Each call works in one boutique's mailbox.
part of state

import ./conversation { Conversation, Message, MessageText, Side }

// Staff can still answer in a conversation that's this long.
const max_messages = 1000

// A message's number counts only its own conversation, so it says nothing about the others.
pub data MessageView { number: Int, sender: Side, text: Text, sent_at: Moment }
pub MessageView is Json

pub data ConversationView {
  boutique: Text,
  style: Text,
  style_name: Text,
  is_exclusive: Bool,  // for this boutique. It says nothing about any other.
  messages: Int,
  last_sender: Side,
  last_sent_at: Moment,
}

pub ConversationView is Json

fn State.conversation(self, mailbox: Mailbox, style: Str) -> Conversation? {
  stored = try @conversations.get((mailbox.reader.owner, style))
  stored.read(mailbox.reader)
}

pub fn State.conversation_view(self, mailbox: Mailbox, style: Str) -> ConversationView {
  found = error.found(@conversation(mailbox, style))
  ConversationView {
    boutique: mailbox.reader.owner,
    style,
    style_name: @showroom.style(style).name,
    is_exclusive: @showroom.has_exclusive(mailbox.reader.owner, style),
    messages: found.size,
    last_sender: found.last_sender,
    last_sent_at: found.last_sent_at,
  }
}

// The one with the newest message comes first, here and in `inbox`.
pub fn State.conversations_in(
  self,
  mailbox: Mailbox,
  cursor: Str,
  limit: Int,
) -> store.Page<ConversationView> {
  rows = @conversations.all_by(it => it.own_latest).under(mailbox.reader.owner).reversed()
  rows.page(cursor, limit, ((_, style), _) => @conversation_view(mailbox, style))
}

pub fn State.inbox(
  self,
  staff: Staff<Text>,
  cursor: Str,
  limit: Int,
) -> store.Page<ConversationView> {
  rows = @conversations.all_by(it => it.latest).reversed()
  rows.page(
    cursor,
    limit,
    ((boutique, style), _) => @conversation_view(mailbox_for_staff(staff, boutique), style),
  )
}

pub fn State.messages_in(
  self,
  mailbox: Mailbox,
  style: Str,
  cursor: Str,
  limit: Int,
) -> store.Page<MessageView> {
  _ = error.found(@conversation(mailbox, style))
  rows = @messages.all().under((mailbox.reader.owner, style))
  rows.page(cursor, limit, ((_, _, number), stored) => {
    Message { sender, text, sent_at } = try stored.read(mailbox.reader)
    MessageView { number, sender, text, sent_at }
  })
}

// A conversation is opened by a buyer during their preview, and goes on after it. Any other style
// gets the same 404, whether or not it exists.
pub fn State.send(
  edit self,
  mailbox: Mailbox,
  style: Str,
  text: MessageText,
  now: Moment,
) -> MessageView {
  (boutique, sender) = (mailbox.reader.owner, mailbox.side)
  earlier = @conversation(mailbox, style)?.size else {
    if sender is :showroom or not @showroom.is_previewing(boutique, style, now) {
      fail error.not_found()
    }

    0
  }

  if sender is :buyer and earlier >= max_messages {
    fail error.conflict("the conversation is full", code: "too_many_messages")
  }

  number = earlier + 1
  conversation = Conversation { size: number, last_sender: sender, last_sent_at: now }
  @conversations.put((boutique, style), Private(boutique, conversation))
  @messages.insert((boutique, style, number), Private(boutique, Message {
    sender,
    text,
    sent_at: now,
  }))

  MessageView { number, sender, text, sent_at: now }
}
