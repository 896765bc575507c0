// The ids and names that staff choose.

// Goes in a path as it is, and has only one spelling.
pub type Slug = Text where is_slug(it), "must be 1 to 64 lower-case letters, digits, - or _"

pub type TownId = Slug
pub type QuakeId = Slug
pub type Label = Text where not it.is_blank() and it.size <= 400, "must be 1 to 400 bytes of text"

fn is_slug(text: Str) -> Bool {
  1 <= text.size <= 64 and text.bytes.all(byte => byte is 'a'..='z' | '0'..='9' | '-' | '_')
}
