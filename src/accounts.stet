// Who has an account: their roles, who invited them, and which boutique a buyer is from.
part of state

// ## Roles

pub const buyer_role = 0
pub const staff_role = 1

// An admin is made from the server's settings, and can also add and remove staff. This is the first
// one's role, and that of every admin in data from before they had ranks. Later ones are higher.
const lowest_admin_role = 2

// A member can only remove those of a lower role. So the latest admin is never removed, and no role
// is given twice.
fn next_admin_role(everyone: [members.Member]) -> Int {
  claim result >= lowest_admin_role and every member in everyone { member.role < result }

  highest = everyone.map(member => member.role).max() else 0
  max(highest + 1, lowest_admin_role)
}

// The role to ask server/members for at startup. It warns unless the name is new or its member has
// that role, so an admin who's already here is asked for with their own.
pub fn admin_role_for(name: Str, everyone: members.Members) -> Int {
  if everyone.by_name(name) is some(known) and known.role >= lowest_admin_role { return known.role }
  next_admin_role(everyone.list().items)
}

// ## Invitations

// The account that sent their latest invitation. It's none for an admin, and for staff in older
// data.
fn State.inviter(self, account: Str) -> Text? {
  @buyers.get(account)?.invited_by else @staff.get(account)?.invited_by
}

pub fn State.add_buyer(edit self, staff: Staff<Text>, account: Str, boutique: Str) {
  claim if succeeds { @inviter(account) == some(staff.id) }

  if not @showroom.boutiques.has(boutique) { fail error.not_found() }
  @staff.remove(account)
  @buyers.put(account, BuyerAccount { boutique, invited_by: staff.id })
}

pub fn State.add_staff(edit self, admin: Staff<Text>, account: Str) {
  claim @inviter(account) == some(admin.id)

  @buyers.remove(account)
  @staff.put(account, StaffAccount { invited_by: admin.id })
}

pub fn State.remove_person(edit self, _: Staff<Text>, leaver: members.Member) {
  @buyers.remove(leaver.id)
  @staff.remove(leaver.id)
  if leaver.role == lowest_admin_role { @has_lost_lowest_admin = true }
}

pub fn State.boutique_of(self, _: Staff<Text>, account: Str) -> Text? {
  @buyers.get(account)?.boutique
}

pub fn State.inviter_of(self, _: Staff<Text>, account: Str) -> Text? { @inviter(account) }

// Staff see the codes that they hand out, so those stop working when they're removed. A code whose
// sender wasn't recorded stops when anyone who could have sent it is.
pub fn State.check_invitation(self, tx: Tx, account: Str) {
  claim if succeeds and @inviter(account) is some(sender) { tx.members.get(sender) is not none }

  is_withdrawn = match @inviter(account) {
    some(sender) => tx.members.get(sender) is none
    none => @has_lost_lowest_admin
  }

  if is_withdrawn {
    fail error.forbidden("the invitation has been withdrawn", code: "bad_code")
  }
}
