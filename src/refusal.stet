// The mistakes that a session is refused for, and the words that tell the director what to mend.

must only panic explicitly

import ./club { Name }
import ./names
import ./session { Direction }

pub type Refusal =
  | unknown_grade(Text)
  | repeated_pair(Name)
  | missing_section(Name)  // This pair has no section, though others have.
  // These differ only in capitals, white space or how an accent is typed.
  | alike_pairs(Name, Name)
  | alike_sections(Name, Name)
  | missing_direction(Name)  // This pair has no direction, though others in its section have.
  | empty_direction(section: Name?, direction: Direction)  // The whole section sits the other way.

// The command prints these words too.
pub Refusal is Shown {
  fn text(self) -> Text {
    differ = "differ only in capitals, white space or how an accent is typed"
    names.escaped(match self {
      :unknown_grade(name) => "the club has no grade named \"{name}\""
      :repeated_pair(name) => "the pair \"{name}\" is listed more than once"
      :missing_section(name) => "the pair \"{name}\" needs a section, since other pairs have one"
      :alike_pairs(one, another) =>
        "the pairs \"{one}\" and \"{another}\" {differ}: enter each pair once"
      :alike_sections(one, another) =>
        "the sections \"{one}\" and \"{another}\" {differ}: spell each section one way"
      :missing_direction(name) =>
        "the pair \"{name}\" needs a direction, since other pairs in its section have one"
      :empty_direction(section, direction) => {
        whole = if section is some(name) { "section \"{name}\"" } else { "the session" }
        "{whole} has no {direction} pairs: give it both directions, or neither"
      }
    })
  }
}
