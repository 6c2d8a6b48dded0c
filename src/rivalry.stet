// Which boutiques compete. It's worked out from their two rows on each use, so it's never stale.
import json { Json }
import ./boutique { Boutique }

pub fn are_rivals(a_id: Str, a: Boutique, b_id: Str, b: Boutique) -> Bool {
  a_id != b_id
    and (are_near(a, b) or share_customers(a_id, a, b_id, b) or have_agreement(a_id, a, b_id, b))
}

pub proof fn rivalry_is_mutual(a_id: Str, a: Boutique, b_id: Str, b: Boutique) {
  claim are_rivals(a_id, a, b_id, b) == are_rivals(b_id, b, a_id, a)
}

pub type Reason = distance | shared_customers | agreed_exclusive
pub Reason is Json

// Why two boutiques are rivals, for staff to read.
pub fn reasons(a_id: Str, a: Boutique, b_id: Str, b: Boutique) -> List<Reason> {
  claim result.is_empty() == not are_rivals(a_id, a, b_id, b)

  var found = List<Reason>()
  if a_id == b_id { return found }
  if are_near(a, b) { found.push(:distance) }
  if share_customers(a_id, a, b_id, b) { found.push(:shared_customers) }
  if have_agreement(a_id, a, b_id, b) { found.push(:agreed_exclusive) }
  found
}

fn are_near(a: Boutique, b: Boutique) -> Bool {
  a.place.is_within(max(a.profile.radius_m, b.profile.radius_m), b.place)
}

fn share_customers(a_id: Str, a: Boutique, b_id: Str, b: Boutique) -> Bool {
  (a.overlaps.upload > b.overlaps.upload and a.overlaps.boutiques.has(b_id))
    or (b.overlaps.upload > a.overlaps.upload and b.overlaps.boutiques.has(a_id))
}

fn have_agreement(a_id: Str, a: Boutique, b_id: Str, b: Boutique) -> Bool {
  a.excluded_by.has(b_id) or b.excluded_by.has(a_id)
}
