// What the showroom knows about one boutique.
import json { Json }
import ./place { Latitude, Longitude, Place, Radius }

// A short name that staff choose, for a boutique or a category. It has only one spelling, so that
// "Coats" and "coats" can't be two categories.
pub type Code = Text
  where 1 <= it.size <= 40 and it.bytes.all(b => b is 'a'..='z' | '0'..='9' | '-'),
    "must be 1 to 40 lower-case letters, digits or hyphens"

pub type Name = Text
  where not it.is_blank() and it.char_count() <= 120, "must be 1 to 120 characters"

// A wholesale price, in the smallest unit of the house's currency.
pub type Price = Int where it >= 0

pub type Categories = List<Code> where it.size <= 50

// What staff enter. The boutique competes with every other that's within `radius_m` meters of it.
pub data Profile {
  name: Name,
  latitude: Latitude,
  longitude: Longitude,
  radius_m: Radius = 1000,
  categories: Categories,
  min_price: Price = 0,
  max_price: Price? = none,
} where min_price <= (max_price else min_price), "min_price can't be over max_price"

pub Profile is Json { writes_null = true }

pub data Boutique {
  profile: Profile,
  place: Place,
  excluded_by: Set<Text> = Set(),  // the boutiques whose agreed exclusives name this one
  overlaps: Overlaps = Overlaps {},
}

// The boutiques that this one shared customers with when its list was last uploaded. Uploads are
// numbered across the showroom, and of two boutiques, the one with the later upload is right.
pub data Overlaps { upload: Size = 0, boutiques: Set<Text> = Set() }
