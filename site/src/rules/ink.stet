// What the claims mean when they say that nothing is lost, added or reordered.

// Reflowing adds and takes away white space and hyphens. Everything else is ink.
pub spec fn is_ink(c: Int) -> Bool { c is not ' ' | '\t' | '\n' | '\r' | 0x0c | 0xfeff | '-' }

// A text's letters, digits and punctuation, in order.
pub spec fn ink(text: [u8]) -> List<Int> { utf8_chars(text).filter(is_ink) }
