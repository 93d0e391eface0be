// What cities, stores, products and categories are called.
import unicode

// An id that people choose and type, such as "leche-lala-entera". It has only one spelling, so that
// a capital or an accent can't split one product's prices in two.
pub type Slug = Text where is_slug(it), "must be 1 to 64 lower-case letters, digits and hyphens"

fn is_slug(text: Str) -> Bool {
  1 <= text.size <= 64 and text.bytes.all(byte => byte is 'a'..='z' | '0'..='9' | '-')
}

// What readers see, such as "Ciudad de México".
pub type Name = Text where is_name(it), "must be 1 to 200 characters, and not blank"

fn is_name(text: Str) -> Bool {
  text.char_count() <= 200 and not unicode.trim(text).is_empty()
}

test is_slug {
  "leche-1"      => true
  ""             => false
  "Leche"        => false
  "jamón"        => false
  "a".repeat(64) => true
  "a".repeat(65) => false
}

test is_name {
  "Ciudad de México" => true
  " "                => false
  "ñ".repeat(200)    => true
  "ñ".repeat(201)    => false
}
