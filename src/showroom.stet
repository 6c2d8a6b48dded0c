// The showroom's own records, which no buyer may see. Only this module can edit them.
import error
import server/store
import ./boutique { Boutique, Profile }

// A wave is dealt in one change, which may compare every pair of boutiques.
const max_boutiques = 2000

pub type Showroom { pub readonly boutiques: store.Table<Text, Boutique> = store.Table() }
pub Showroom is store.Tables

pub fn Showroom.new() -> Showroom { Showroom {} }

// Adds a boutique, or replaces its profile.
pub fn Showroom.set_profile(edit self, id: Str, profile: Profile) {
  if not @boutiques.has(id) and @boutiques.size() >= max_boutiques {
    fail error.conflict("the showroom has too many boutiques", code: "too_many_boutiques")
  }

  @boutiques.put(id, Boutique { profile })
}
