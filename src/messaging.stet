// Reading and adding to conversations. Each call works in one boutique's mailbox.
part of state

import ./conversation { Conversation, Message, MessageText, Side }

// Staff can still answer in a conversation that's this long.
const max_messages = 1000

// For all of a boutique's buyers. It's enough to reply to every style that can be in preview, and
// to fill a conversation too.
const max_daily_messages = 2000

// A message's number counts only its own conversation, so it says nothing about the others.
pub data MessageView { number: Int, sender: Side, text: Text, sent_at: Moment }
pub MessageView is Json

pub data ConversationView {
  boutique: Text,
  style: Text,
  style_name: Text,
  is_exclusive: Bool,  // for this boutique. It says nothing about any other.
  messages: Int,
  last_sender: Side,
  last_sent_at: Moment,
}

pub ConversationView is Json

fn State.conversation(self, mailbox: Mailbox, style: Str) -> Conversation? {
  stored = try @conversations.get((mailbox.reader.owner, style))
  stored.read(mailbox.reader)
}

pub fn State.conversation_view(self, mailbox: Mailbox, style: Str) -> ConversationView {
  found = error.found(@conversation(mailbox, style))
  ConversationView {
    boutique: mailbox.reader.owner,
    style,
    style_name: @showroom.style(style).name,
    is_exclusive: @showroom.has_exclusive(mailbox.reader.owner, style),
    messages: found.size,
    last_sender: found.last_sender,
    last_sent_at: found.last_sent_at,
  }
}

// The one with the newest message comes first, here and in `inbox`.
pub fn State.conversations_in(
  self,
  mailbox: Mailbox,
  cursor: Str,
  limit: Int,
) -> store.Page<ConversationView> {
  claim if succeeds {
    every item in result.items { item == @conversation_view(mailbox, item.style) }
  }

  rows = @conversations.all_by(it => it.own_latest).under(mailbox.reader.owner).reversed()
  rows.page(cursor, limit, ((_, style), _) => @conversation_view(mailbox, style))
}

pub fn State.inbox(
  self,
  staff: Staff<Text>,
  cursor: Str,
  limit: Int,
) -> store.Page<ConversationView> {
  rows = @conversations.all_by(it => it.latest).reversed()
  rows.page(
    cursor,
    limit,
    ((boutique, style), _) => @conversation_view(mailbox_for_staff(staff, boutique), style),
  )
}

pub fn State.messages_in(
  self,
  mailbox: Mailbox,
  style: Str,
  cursor: Str,
  limit: Int,
) -> store.Page<MessageView> {
  // Each item is one of the mailbox's own messages in that conversation, as it was saved.
  claim if succeeds {
    every item in result.items {
      @messages.row((mailbox.reader.owner, style, item.number)) is some(stored)
        and stored.read(mailbox.reader) is some(message)
        and (item.sender, item.text, item.sent_at)
          == (message.sender, message.text, message.sent_at)
    }
  }

  _ = error.found(@conversation(mailbox, style))
  rows = @messages.all().under((mailbox.reader.owner, style))
  rows.page(cursor, limit, ((_, _, number), stored) => {
    Message { sender, text, sent_at } = try stored.read(mailbox.reader)
    MessageView { number, sender, text, sent_at }
  })
}

// How many messages the boutique's buyers have sent on the day that `now` falls on.
fn State.sent_on_day(self, boutique: Str, now: Moment) -> Int {
  @messages.count_by(it => it.from_buyers, (boutique, time.date(now)))
}

// A conversation is opened by a buyer during their preview, or by either side once there's an
// order, and then goes on. Any other style gets the same 404, whether or not it exists.
pub fn State.send(
  edit self,
  mailbox: Mailbox,
  style: Str,
  text: MessageText,
  now: Moment,
) -> MessageView {
  // A buyer's reply is accepted in their preview, and after it if they have a conversation or an
  // order, until their boutique has sent all that it may that day.
  claim if mailbox.side is :buyer and old @sent_on_day(mailbox.reader.owner, now) >= 2000 {
    fails
  } else if old @conversation(mailbox, style) is some(open) {
    succeeds == (mailbox.side is :showroom or open.size < 1000)
  } else {
    succeeds
      == (@showroom.orders.row((mailbox.reader.owner, style)) is not none
        or (mailbox.side is :buyer
          and @showroom.preview_until(mailbox.reader.owner, style, now) is not none))
  }

  // It saves the message in this conversation, and changes nothing else.
  claim identical(self, State { ..old self, conversations: @conversations, messages: @messages })
  claim if fails { identical(self, old self) }
  claim if succeeds {
    (owner, side, number) = (mailbox.reader.owner, mailbox.side, result.number)
    @conversations.differs_only_at(old @conversations, (owner, style))
      and @messages.differs_only_at(old @messages, (owner, style, number))
      and identical(
        @messages.row((owner, style, number)),
        some(Private(owner, Message { sender: side, text, sent_at: now })),
      )
  }

  // A buyer's message counts toward their own boutique's day, and nobody else's.
  claim if succeeds {
    every id: Text {
      every day: Moment {
        is_counted =
          mailbox.side is :buyer and id == mailbox.reader.owner and time.date(day) == time.date(now)
        @sent_on_day(id, day) == (old self).sent_on_day(id, day) + if is_counted { 1 } else { 0 }
      }
    }
  }

  (boutique, sender) = (mailbox.reader.owner, mailbox.side)
  earlier = @conversation(mailbox, style)?.size else {
    may_open = @showroom.orders.has((boutique, style))
      or (sender is :buyer and @showroom.is_previewing(boutique, style, now))
    if not may_open { fail error.not_found() }
    0
  }

  if sender is :buyer and earlier >= max_messages {
    fail error.conflict("the conversation is full", code: "too_many_messages")
  }

  if sender is :buyer and @sent_on_day(boutique, now) >= max_daily_messages {
    refusal =
      error.new(429, "your boutique has sent too many messages today", code: "too_many_today")
    fail error.with_retry_after(refusal, now.round_down(24h) + 24h - now)
  }

  number = earlier + 1
  conversation = Conversation { size: number, last_sender: sender, last_sent_at: now }
  @conversations.put((boutique, style), Private(boutique, conversation))
  @messages.insert((boutique, style, number), Private(boutique, Message {
    sender,
    text,
    sent_at: now,
  }))

  MessageView { number, sender, text, sent_at: now }
}
