// Which names need no quotes, whether they're printed or saved.
//
// Archives depend on this rule, so it must never change. If printing ever needs another, give
// printed_names.stet its own.

pub fn is_plain(name: Str) -> Bool {
  not name.is_empty()
    and not name[0].is_digit()
    and name.bytes.all(byte => byte.is_letter() or byte.is_digit() or byte == '_')
}

// The same rule, in the words that the claims use.
pub spec fn is_word(text: [u8]) -> Bool {
  text.size > 0 and starts_word(text[0]) and every byte in text { continues_word(byte) }
}

pub spec fn starts_word(byte: u8) -> Bool { byte is 'A'..='Z' | 'a'..='z' | '_' }

pub spec fn continues_word(byte: u8) -> Bool { starts_word(byte) or byte is '0'..='9' }
