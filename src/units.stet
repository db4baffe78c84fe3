// The names and quantities that the museum's records are made of.

const name_characters =
  ascii_set_where(c => c is 'a'..='z' | 'A'..='Z' | '0'..='9' | '.' | '-' | '_')

// One word of the protocol, such as `east-gallery` or the accession number `1987.12.3a`.
pub type Name = Text where 1 <= it.size <= 64 and it.bytes.all(byte => name_characters.has(byte))

// Direct sunlight is about 100,000 lux.
pub type Lux = Int where 0 <= it <= 200_000
