// Who may see and do what. Routes don't test the caller themselves.
part of state

import error
import json { Json }
import server/http { SignedIn, Staff }
import server/members
import server/private_rows { Reader }
import ./order { OrderView, Placing }
import ./style { Style }

// ## Staff

// The only way for a route to reach the showroom's records, so a buyer's route can't show them.
pub fn State.showroom_for(self, _: Staff<Text>) -> edit Showroom { @showroom }

pub fn admin_permission(staff: Staff<Text>) -> members.Permission {
  if staff.role < lowest_admin_role { fail error.forbidden("only the admin can do that") }
  members.as_staff(staff)
}

// ## What a buyer sees

// A caller who buys for a boutique. Only this module can make one.
pub check Buyer { boutique: Text }

pub fn State.buyer(self, caller: SignedIn<Text>) -> Buyer {
  claim succeeds == (@buyers.row(caller.id) is not none)
  claim if succeeds {
    @buyers.row(caller.id) is some(account) and result.boutique == account.boutique
  }

  account = @buyers.get(caller.id) else fail error.forbidden("only a buyer can do that")
  Buyer { boutique: account.boutique }
}

// It has no wave number or time of posting, which would tell a buyer that someone went before them.
pub data Preview { id: Text, style: Style, until: Moment }
pub Preview is Json

// The styles that the buyer may see now, from the one that ends last.
pub fn State.feed(self, buyer: Buyer, now: Moment) -> List<Preview> {
  claim if @showroom.has_every_style() { succeeds }

  // It has only the previews that the boutique holds and that haven't ended, as they're stored.
  claim if succeeds {
    every preview in result { @is_preview_of(buyer.boutique, preview, now) }
  }

  // It has all of them, once each.
  claim if succeeds {
    every id: Text {
      if @showroom.preview_until(buyer.boutique, id, now) is not none {
        any preview in result { preview.id == id }
      }
    }
  }

  claim if succeeds { result.strictly_sorted((a, b) => is_listed_before(a, b)) }

  var feed = @showroom.previews(buyer.boutique, now)
    .map((id, until) => { Preview { id, style: @showroom.style(id), until } })

  feed.sort_with((a, b) => is_listed_before(a, b))
  feed
}

spec fn State.is_preview_of(self, boutique: Str, preview: Preview, now: Moment) -> Bool {
  @showroom.preview_until(boutique, preview.id, now) == some(preview.until)
    and identical(@showroom.styles.row(preview.id), some(preview.style))
}

fn is_listed_before(a: Preview, b: Preview) -> Bool {
  a.until > b.until or (a.until == b.until and a.id > b.id)
}

// ## A buyer's orders

pub fn State.own_order(self, buyer: Buyer, style: Str) -> OrderView {
  @showroom.order(buyer.boutique, style).view()
}

pub fn State.own_orders(self, buyer: Buyer, cursor: Str, limit: Int) -> store.Page<OrderView> {
  @showroom.orders_of(buyer.boutique, cursor, limit)
}

pub fn State.place_order(
  edit self,
  buyer: Buyer,
  style: Str,
  placing: Placing,
  now: Moment,
) -> OrderView {
  @showroom.place_order(buyer.boutique, style, placing, now)
  @own_order(buyer, style)
}

pub fn State.cancel_order(edit self, buyer: Buyer, style: Str) -> OrderView {
  @showroom.cancel_order(buyer.boutique, style)
  @own_order(buyer, style)
}

// ## Conversations

// The right to read one boutique's conversations, and to write in them for one side.
pub check Mailbox { reader: Reader, side: Side }

pub fn State.own_mailbox(self, caller: SignedIn<Text>) -> Mailbox {
  claim succeeds == (@buyers.row(caller.id) is not none)
  claim if succeeds {
    @buyers.row(caller.id) is some(account) and result.reader.owner == account.boutique
  }

  claim if succeeds { result.side is :buyer }

  Mailbox { reader: private_rows.read_as(@buyer(caller).boutique), side: :buyer }
}

pub fn mailbox_for_staff(_: Staff<Text>, boutique: Str) -> Mailbox {
  Mailbox { reader: private_rows.read_as(boutique), side: :showroom }
}

// ## A buyer's changes

pub fn State.buyer_to_write(self, caller: SignedIn<Text>, tx: Tx) -> Buyer {
  check_author(caller, tx)
  @buyer(caller)
}

pub fn State.mailbox_to_write(self, caller: SignedIn<Text>, tx: Tx) -> Mailbox {
  check_author(caller, tx)
  @own_mailbox(caller)
}

// The rules go by `tx.user_id`, and a route by its caller. The library makes those the same, but
// the proofs don't know that, so it's checked on every call.
fn check_author(caller: SignedIn<Text>, tx: Tx) {
  claim caller.id == tx.user_id

  if caller.id != tx.user_id { panic("a write is made for its caller") }
}
