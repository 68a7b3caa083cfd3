// When two spellings of a pair's or a section's name are too close to have been meant as two names.

must only panic explicitly

import unicode

// Whether the names differ, but only in capitals, in white space anywhere, or in whether an
// accented letter is one character or two.
pub spec fn are_alike(one: Str, another: Str) -> Bool {
  one != another and key(one) == key(another)
}

// The white space goes first, since it may stand between a letter and its accent.
fn key(name: Str) -> Text { unicode.name_key(unicode.words(name).join("")) }
