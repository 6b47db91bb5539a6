// The names that architects choose.

// The name of a component or of a type. There's no upper case, so that one machine can't be entered
// twice under two spellings of its host name.
pub type Name = Text
  where is_name(it), "must be 1 to 128 of a-z, 0-9, '-', '_' and '.', and not start with a mark"

const name_bytes = ascii_set_where(c => c is 'a'..='z' | '0'..='9' | '-' | '_' | '.')

pub fn is_name(text: Str) -> Bool {
  1 <= text.size <= 128
    and text[0] is 'a'..='z' | '0'..='9'
    and text.bytes.all(byte => name_bytes.has(byte))
}

expect ["db-1.ldn", "7", "a".repeat(128)].all(text => is_name(text))
expect not ["", "..", "DB-1", "a b", "a/b", "a".repeat(129)].any(text => is_name(text))

// The name of a relation or of a measure, which formulas use.
pub type Word = Text
  where is_word(it),
    "must be 1 to 64 of a-z, 0-9 and '_', start with a letter, and not be a word of formulas"

pub const word_bytes = ascii_set_where(c => c is 'a'..='z' | '0'..='9' | '_')

fn is_word(text: Str) -> Bool {
  1 <= text.size <= 64
    and text[0] is 'a'..='z'
    and text.bytes.all(byte => word_bytes.has(byte))
    and text is not "all" | "any" | "and" | "or" | "of"
}

expect ["hosts", "tps_2", "order"].all(text => is_word(text))
expect not ["", "2nd", "a.b", "of", "a".repeat(65)].any(text => is_word(text))
