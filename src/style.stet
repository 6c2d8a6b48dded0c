// A style as staff post and correct it, and which boutiques it suits.
import json { Json }
import ./boutique { Code, Name, Price, Profile }

pub type Description = Text where it.char_count() <= 2000

// The server never fetches this, and only passes it on.
pub type ImageUrl = Text
  where it.starts_with("https://") and it.size <= 2000, "must be an https address"

pub type PreviewHours = Int where 1 <= it <= 720

pub type SizeLabel = Text where 1 <= it.char_count() <= 20, "must be 1 to 20 characters"

pub type Sizes = List<SizeLabel>
  where 1 <= it.size <= 30 and it.all(label => it.count(other => other == label) == 1),
    "must be 1 to 30 different labels"

// Each wave lasts `preview_hours`.
pub data Style {
  name: Name,
  description: Description = "",
  image_url: ImageUrl? = none,
  category: Code,
  price: Price,
  preview_hours: PreviewHours = 48,
  sizes: Sizes = ["one"],
}

pub Style is Json { writes_null = true }

// What staff may change once a style is posted. It replaces all four.
pub data Correction {
  name: Name,
  description: Description = "",
  image_url: ImageUrl? = none,
  price: Price,
}

pub Correction is Json

pub fn Style.suits(self, profile: Profile) -> Bool {
  profile.categories.has(@category)
    and profile.min_price <= @price <= (profile.max_price else @price)
}
