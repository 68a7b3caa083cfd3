// Names as people type them: which spellings are too close to tell apart, and how to show one
// safely.

must only panic explicitly

import unicode
import ./club { Name }

// Whether the names differ, but only in capitals, in white space anywhere, or in whether an
// accented letter is one character or two.
pub spec fn are_alike(one: Str, another: Str) -> Bool {
  one != another and key(one) == key(another)
}

// Returns two of the names that are alike, in the order that they first appear.
pub fn find_alike(names: [Name]) -> (Name, Name)? {
  claim if result is some((one, another)) {
    names.has(one) and names.has(another) and are_alike(one, another)
  } else {
    every one in names {
      every another in names { not are_alike(one, another) }
    }
  }

  var spellings = Map<Text, Name>()
  for at, name in names {
    invariant every earlier in names[..at] { spellings.get(key(earlier)) == earlier }
    invariant every shared, first in spellings { names.has(first) and key(first) == shared }

    first = spellings.get_or_insert(key(name), name)
    if first != name { return (first, name) }
  }

  none
}

// The white space goes first, since it may stand between a letter and its accent.
fn key(name: Str) -> Text { unicode.name_key(unicode.words(name).join("")) }

// Writes each control character but a tab as `\xhh`. A line break or an escape in a name could
// otherwise garble the message that quotes it. The command escapes its own errors in the same way,
// but a caller's don't go through the command, and a library can't use `system.unquoted_line`.
pub fn escaped(message: Str) -> Text {
  var out = ""
  for char in message.chars {
    if char.is_unsafe_to_print() and char != '\t' {
      for byte in "{char}".bytes { out.add("\\x{byte.hex(2)}") }
    } else {
      out.push_char(char)
    }
  }

  out
}
