// The showroom's own records, which buyers see only through access.stet. Only this module can edit
// them.
part exclusives
part first_looks
part guarantees
part ordering
part posting
part proof_helpers
part second_looks
part terms
part waves

import error
import server/store
import ./boutique { Boutique, Overlaps, Profile }
import ./customers { Customers, Upload }
import ./order { Order, OrderIndexes, OrderKey }
import ./place { Place }
import ./rivalry
import ./rotation { Rotation, RotationIndexes }
import ./run { Run }
import ./standing { Standing }
import ./style { Correction, Style }

// A wave is dealt in one change, which may compare every pair of boutiques.
pub const max_boutiques = 1000

pub type Showroom {
  pub readonly boutiques: store.Table<Text, Boutique> = store.Table(),
  pub readonly customers: store.Table<Text, Customers> = store.Table(),  // by boutique
  customer_uploads: Size = 0,
  standings: store.Table<Text, Standing> = store.Table(),  // by boutique
  pub readonly styles: store.Table<Text, Style> = store.Table(),
  // by style
  pub readonly rotations: store.Table<Text, Rotation, store.InMemory, RotationIndexes> =
    store.Table(),
  pub readonly orders: store.Table<OrderKey, Order, store.InMemory, OrderIndexes> = store.Table(),
  pub readonly runs: store.Table<Text, Run> = store.Table(),  // by style
}

pub Showroom is store.Tables

pub fn Showroom.new() -> Showroom { Showroom {} }

pub fn Showroom.boutique(self, id: Str) -> Boutique { error.found(@boutiques.get(id)) }

// Adds a boutique, or replaces its profile.
pub fn Showroom.set_profile(edit self, id: Str, profile: Profile) {
  place = Place.at(profile.latitude, profile.longitude)
  if @boutiques.get(id) is some(known) {
    return @save_boutique(id, Boutique { ..known, profile, place })
  }

  if @boutiques.size() >= max_boutiques {
    fail error.conflict("the showroom has too many boutiques", code: "too_many_boutiques")
  }

  @save_boutique(id, Boutique { profile, place })
}

// Replaces a boutique's list of customers.
pub fn Showroom.set_customers(edit self, id: Str, own: Upload) {
  known = @boutique(id)
  @customer_uploads += 1
  var overlaps = Overlaps { upload: @customer_uploads }
  for row in @customers.all() {
    if row.key() != id and own.overlaps(row.value()) { overlaps.boutiques.add(row.key()) }
  }

  @customers.put(id, own.customers)
  @save_boutique(id, Boutique { ..known, overlaps })
}

// Records whether the house has agreed to keep `holder` apart from `rival`. It's saved in the
// rival's row, so that if they share a wave, it's the rival who leaves.
pub fn Showroom.set_agreement(edit self, holder: Str, rival: Str, is_agreed: Bool) {
  error.check(holder != rival, "a boutique can't be its own rival")
  if not @boutiques.has(holder) { fail error.not_found() }

  var excluded = @boutique(rival)
  if is_agreed {
    excluded.excluded_by.add(holder)
  } else {
    excluded.excluded_by.swap_remove(holder)
  }

  @save_boutique(rival, excluded)
}

// Every edit to a boutique comes here, since any may give it a new rival in a wave that's running.
fn Showroom.save_boutique(edit self, id: Str, take boutique: Boutique) {
  claim if succeeds and (old self).keeps_rivals_apart() { @keeps_rivals_apart() }
  claim every style: Text {
    has_only_shrunk(@rotations.row(style), (old @rotations).row(style))
  }

  spec was_apart = @keeps_rivals_apart()
  @boutiques.put(id, boutique)
  rivals = @rivals_of(id)
  styles = @rotations.keys_in(:all)
  for done, style in styles {
    // Only this boutique can be in a clash, and only in a style that's still to come.
    invariant every other: Text {
      if @rotations.row(other) is not none { styles.has(other) }
    }

    invariant if was_apart {
      every other: Text {
        if @rotations.row(other) is some(rotation) { is_peaceful_without(@boutiques, rotation, id) }
      }
    }

    invariant if was_apart {
      every i in 0..done {
        if @rotations.row(styles[i]) is some(rotation) { is_peaceful(@boutiques, rotation) }
      }
    }

    @separate(style, id, rivals)
  }
}

fn Showroom.separate(edit self, style: Str, id: Str, rivals: Set<Text>) {
  proved require every other: Text { rivals.has(other) == compete(@boutiques, id, other) }
  claim identical(@boutiques, old @boutiques) and @rotations.differs_only_at(old @rotations, style)
  claim has_only_shrunk(@rotations.row(style), (old @rotations).row(style))
  claim if (old @rotations).row(style) is some(was) and is_peaceful_without(@boutiques, was, id) {
    @rotations.row(style) is some(rotation) and is_peaceful(@boutiques, rotation)
  }

  // Most rotations have no clash, and aren't copied or saved.
  if @rotations.read(style, rotation => rotation.clashes(id, rivals)) == some(true) {
    _ = @rotations.update(style, rotation => rotation.separate(id, rivals))
  }
}

pub fn Showroom.rivals_of(self, id: Str) -> Set<Text> {
  claim if succeeds {
    every other: Text { result.has(other) == compete(@boutiques, id, other) }
  }

  own = @boutique(id)
  var rivals = Set<Text>()
  for row in @boutiques.all() {
    if rivalry.are_rivals(id, own, row.key(), row.value()) { rivals.add(row.key()) }
  }

  rivals
}
