// The showroom's own records, which no buyer may see. Only this module can edit them.
import error
import server/store
import ./boutique { Boutique, Profile }
import ./place { Place }

// A wave is dealt in one change, which may compare every pair of boutiques.
const max_boutiques = 2000

pub type Showroom { pub readonly boutiques: store.Table<Text, Boutique> = store.Table() }
pub Showroom is store.Tables

pub fn Showroom.new() -> Showroom { Showroom {} }

pub fn Showroom.boutique(self, id: Str) -> Boutique { error.found(@boutiques.get(id)) }

// Adds a boutique, or replaces its profile.
pub fn Showroom.set_profile(edit self, id: Str, profile: Profile) {
  place = Place.at(profile.latitude, profile.longitude)
  if @boutiques.get(id) is some(known) {
    return @save_boutique(id, Boutique { ..known, profile, place })
  }

  if @boutiques.size() >= max_boutiques {
    fail error.conflict("the showroom has too many boutiques", code: "too_many_boutiques")
  }

  @save_boutique(id, Boutique { profile, place })
}

// Records whether the house has agreed to keep `holder` apart from `rival`.
pub fn Showroom.set_agreement(edit self, holder: Str, rival: Str, is_agreed: Bool) {
  error.check(holder != rival, "a boutique can't be its own rival")
  if not @boutiques.has(holder) { fail error.not_found() }

  var excluded = @boutique(rival)
  if is_agreed {
    excluded.excluded_by.add(holder)
  } else {
    excluded.excluded_by.swap_remove(holder)
  }

  @save_boutique(rival, excluded)
}

fn Showroom.save_boutique(edit self, id: Str, take boutique: Boutique) {
  @boutiques.put(id, boutique)
}
