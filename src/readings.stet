// What a meter is called, and what it reports.

const name_characters =
  ascii_set_where(c => c is 'A'..='Z' | 'a'..='z' | '0'..='9' | '-' | '_' | '~')

pub type MeterName = Text where 1 <= it.size <= 48 and it.bytes.all(c => name_characters.has(c))
