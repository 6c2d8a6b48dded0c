// Conversations, from the buyer's side and from the showroom's.
import json { Json }
import server/http { Request, Response, SignedIn, Staff }
import server/verbs { Verbs }
import ../boutique { Code }
import ../conversation { MessageText }
import ../state { ConversationView, MessageView, database, mailbox_for_staff }
import ./paging { Page, Paging }

pub fn add_routes(edit router: http.Router<Text>) {
  router.read("GET /conversations", list_own)
  router.read("GET /conversations/:style/messages", read_own)
  router.write("POST /conversations/:style/messages", reply)

  router.read("GET /showroom/conversations", list_all)
  router.read("GET /showroom/conversations/:boutique/:style/messages", read_any)
  router.write("POST /showroom/conversations/:boutique/:style/messages", answer)
  router.write("PUT /showroom/conversations/:boutique/:style/exclusive", confirm_exclusive)
}

data NewMessage is Json { text: MessageText }

fn list_own(caller: SignedIn<Text>, request: Request, paging: Paging) -> Page<ConversationView> {
  database.read(request, state => {
    Page.of(state.conversations_in(state.own_mailbox(caller), paging.from, paging.limit))
  })
}

fn read_own(
  caller: SignedIn<Text>,
  request: Request,
  style: Str,
  paging: Paging,
) -> Page<MessageView> {
  database.read(request, state => {
    Page.of(state.messages_in(state.own_mailbox(caller), style, paging.from, paging.limit))
  })
}

fn reply(caller: SignedIn<Text>, request: Request, style: Str, new: NewMessage) -> Response {
  database.write(request, caller, (state, tx) => {
    mailbox = state.mailbox_to_write(caller, tx)
    http.json_of(201, state.send(mailbox, style, new.text, tx.now))
  })
}

fn list_all(staff: Staff<Text>, request: Request, paging: Paging) -> Page<ConversationView> {
  database.read(request, state => Page.of(state.inbox(staff, paging.from, paging.limit)))
}

fn read_any(
  staff: Staff<Text>,
  request: Request,
  boutique: Code,
  style: Str,
  paging: Paging,
) -> Page<MessageView> {
  database.read(request, state => {
    Page.of(state.messages_in(mailbox_for_staff(staff, boutique), style, paging.from, paging.limit))
  })
}

fn answer(
  staff: Staff<Text>,
  request: Request,
  boutique: Code,
  style: Str,
  new: NewMessage,
) -> Response {
  database.write(request, staff, (state, tx) => {
    http.json_of(201, state.send(mailbox_for_staff(staff, boutique), style, new.text, tx.now))
  })
}

// An exclusive is confirmed in a conversation, so only a boutique that has replied or ordered can
// have one.
fn confirm_exclusive(staff: Staff<Text>, request: Request, boutique: Code, style: Str) -> Response {
  database.write(request, staff, (state, _) => {
    mailbox = mailbox_for_staff(staff, boutique)
    _ = state.conversation_view(mailbox, style)
    state.showroom_for(staff).confirm_exclusive(style, boutique)
    http.json_of(200, state.conversation_view(mailbox, style))
  })
}
