// A style as staff post and correct it, and which boutiques it suits.
import json { Json }
import ./boutique { Code, Name, Price, Profile }

pub type Description = Text where it.char_count() <= 2000

// The server never fetches this, and only passes it on.
pub type ImageUrl = Text
  where it.starts_with("https://") and it.size <= 2000, "must be an https address"

pub type PreviewHours = Int where 1 <= it <= 720

// Each wave lasts `preview_hours`.
pub data Style {
  name: Name,
  description: Description = "",
  image_url: ImageUrl? = none,
  category: Code,
  price: Price,
  preview_hours: PreviewHours = 48,
}

pub Style is Json { writes_null = true }

// What staff may change once a style is posted. It replaces all four.
pub data Correction {
  name: Name,
  description: Description = "",
  image_url: ImageUrl? = none,
  price: Price,
}

pub Correction is Json

pub fn Style.suits(self, profile: Profile) -> Bool {
  profile.categories.has(@category)
    and profile.min_price <= @price <= (profile.max_price else @price)
}
