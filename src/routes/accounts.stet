// Inviting people, logging in and removing them. Nobody signs up alone or picks their own name,
// since being told that a name is taken would show a buyer who else is here.
import error
import json { Json }
import server/account
import server/auth
import server/http { Anyone, NoLimit, Request, Response, SignedIn, Staff }
import server/members
import server/password_reset
import server/saved_state { Draft }
import server/verbs { Verbs }
import ../boutique { Code }
import ../state { admin_permission, buyer_role, database, staff_role }
import ./paging { Page, Paging }

pub fn add_routes(edit router: http.Router<Text>) {
  router.write("POST /logout", log_out)
  router.write("POST /showroom/boutiques/:boutique/buyers", invite_buyer)
  router.write("POST /showroom/staff", invite_staff)
  router.read("GET /showroom/people", list)
  router.write("DELETE /showroom/people/:id", remove)

  // These hash a password, so they get a longer time limit.
  router.with(members.slow, group => {
    group.write("POST /join", join)
    group.write("POST /login", log_in)
  })
}

data Invitee is Json { name: Text }
data Invited is Json { id: Text }

// What someone is invited to be.
type Job = buyer(boutique: Code) | staff

fn invite_buyer(
  staff: Staff<Text>,
  request: Request,
  boutique: Code,
  invitee: Invitee,
) -> Response {
  invite(staff, request, invitee, :buyer(boutique))
}

fn invite_staff(staff: Staff<Text>, request: Request, invitee: Invitee) -> Response {
  invite(staff, request, invitee, :staff)
}

fn invite(staff: Staff<Text>, request: Request, invitee: Invitee, job: Job) -> Response {
  code = auth.new_token()
  database.write(request, staff, (state, tx) => {
    (role, permission) = match job {
      :buyer(_) => (buyer_role, members.as_staff(staff))
      :staff => (staff_role, admin_permission(staff))
    }

    // Someone who's invited again keeps their account, which may have been meant for the other job.
    member = password_reset.invite_by_hand(edit tx, invitee.name, code, permission, database)
    members.set_role(edit tx, member.id, role, permission, database)
    match job {
      :buyer(boutique) => state.add_buyer(staff, member.id, boutique)
      :staff => state.add_staff(staff, member.id)
    }

    http.json_of(201, Invited { id: member.id }).with_token("code", code)
  })
}

// server/members limits the attempts at this and at logging in.
fn join(_: Anyone<NoLimit>, request: Request) -> Response {
  (code, password) = (account.text_in(request, "code"), account.password_in(request))
  password_reset.finish(request, code, password, database, (Draft { state, tx }, member) => {
    state.check_invitation(tx, member.id)
    http.empty(204)
  })
}

fn log_in(_: Anyone<NoLimit>, request: Request) -> Response {
  members.log_in_by_name(request, database)
}

fn log_out(caller: SignedIn<Text>, request: Request) -> Response {
  members.log_out(request, caller, database)
}

// Staff have no boutique.
data Person {
  id: Text,
  name: Text,
  boutique: Text?,
  has_joined: Bool,
  invited_by: Text?,
  inviter_removed: Bool,
}

Person is Json { writes_null = true }

fn list(staff: Staff<Text>, paging: Paging) -> Page<Person> {
  (everyone, saved) = (database.members(), database.state())
  page = everyone.list(paging.from, paging.limit)
  people = page.items.map(member => {
    invited_by = saved.inviter_of(staff, member.id)
    Person {
      id: member.id,
      name: member.name,
      boutique: saved.boutique_of(staff, member.id),
      has_joined: not member.invited,
      invited_by,
      inviter_removed: invited_by is some(sender) and everyone.get(sender) is none,
    }
  })

  Page { items: people, next: page.next }
}

// Staff can remove a buyer, and an admin can also remove staff and earlier admins.
fn remove(staff: Staff<Text>, request: Request, id: Str) -> Response {
  database.write(request, staff, (state, tx) => {
    leaver = error.found(tx.members.get(id))
    members.remove_account(edit tx, id, members.as_staff(staff), database)
    state.remove_person(staff, leaver)
    http.empty(204)
  })
}
