// Which spellings are the same name, which are alike, and which are other names.
import random { Rng }
import ../bridge_awards { Grade, Name, Pair, Refusal, Session }
import ../src/names { find_alike }
import ./outcomes { example_report, report_on, results_for, winners }
import ./samples { in_sections, pair, sample_club, the_seven, with_copy }

test "swapped partners or a dropped accent make another pair" {
  swapped = with_copy(the_seven(), "Chen & Diaz", "Diaz & Chen")
  expect winners(report_on(sample_club(), swapped)) == [
    "Chen & Diaz (group B, score 62.5): 0.34 from group A",
    "Diaz & Chen (group B, score 62.5): 0.34 from group A",
    "Adams & Baker (group A, score 58.33): 0.10 from group A",
    "Gupta & Haas (group A, score 58.33): 0.10 from group A",
  ]

  unaccented = with_copy(the_seven(), "Khan & López", "Khan & Lopez")
  expect winners(report_on(sample_club(), unaccented)) == [
    "Chen & Diaz (group B, score 62.5): 0.40 from group A",
    "Adams & Baker (group A, score 58.33): 0.24 from group A",
    "Gupta & Haas (group A, score 58.33): 0.24 from group A",
    "Ito & Jones (group C, score 52.08): 0.18 from group B",
  ]
}

test "a section that's spelled the same each time keeps its stray space" {
  session = in_sections(the_seven(), _ => "Red ")
  expect winners(report_on(sample_club(), session)) == [
    "Chen & Diaz (group B, score 62.5): 0.35 from group A (section Red )",
    "Adams & Baker (group A, score 58.33): 0.21 from group A (section Red )",
    "Gupta & Haas (group A, score 58.33): 0.21 from group A (section Red )",
    "Ito & Jones (group C, score 52.08): 0.14 from group B (section Red )",
  ]
}

test "a pair's name may be like a section's" {
  expect results_for([pair("red", 50, 0, section: "Red")]).awards.size == 1
}

test "grades whose names differ only in capitals are two grades" {
  var club = sample_club()
  club.grades.push(Grade { name: "Club", points_per_table: 0.20 })
  expect winners(report_on(club, Session { ..the_seven(), grade: "Club" })) == [
    "Chen & Diaz (group B, score 62.5): 0.70 from group A",
    "Adams & Baker (group A, score 58.33): 0.42 from group A",
    "Gupta & Haas (group A, score 58.33): 0.42 from group A",
    "Ito & Jones (group C, score 52.08): 0.28 from group B",
  ]
  expect report_on(club, the_seven()) == example_report()
}

test "capitals and white space are as Unicode defines them" {
  expect find_alike(["Weiß", each("WEISS", "Weiss")]) is not none
  expect find_alike(["Yılmaz", "YILMAZ"]) is none
  expect find_alike(["Red", "Red\u{200B}"]) is none
}

// The rest of this file spells made-up names in many ways. Which are alike is known from how they
// were made, and not from the library's key.

// Each row has the ways to type one letter. No two rows are alike, though many look it.
const letters: List<List<Text>> = [
  ["o", "O"],
  ["ó", "Ó", "o\u{301}", "O\u{301}", "o \u{301}"],
  ["ò", "Ò", "o\u{300}", "O\u{300}"],
  ["ộ", "Ộ", "ô\u{323}", "Ọ\u{302}", "o\u{302}\u{323}", "O\u{323}\u{302}"],
  ["ø", "Ø"],
  ["\u{43E}", "\u{41E}"],    // Cyrillic o
  ["\u{FF4F}", "\u{FF2F}"],  // Full-width o
  ["σ", "ς", "Σ"],
  ["2"],
  ["²"],
  ["&"],
  ["-"],
]

const spaces: List<Text> = [
  " ",
  "  ",
  "\t",
  "\r\n",
  "\u{85}",
  "\u{A0}",
  "\u{2003}",
  "\u{2028}",
  "\u{202F}",
  "\u{3000}",
]

data Spelled { rows: List<Int>, name: Name }

fn spell(edit rng: Rng) -> Spelled {
  rows = List.filled_by(rng.between(1, 2), _ => Int(rng.below(letters.size)))
  var name = ""
  for row in rows {
    name += gap(edit rng)
    name += letters[row][rng.below(letters[row].size)]
  }

  Spelled { rows, name: name + gap(edit rng) }
}

fn gap(edit rng: Rng) -> Text {
  if rng.chance(0.2) { spaces[rng.below(spaces.size)] } else { "" }
}

fn were_made_alike(spelled: [Spelled], one: Str, another: Str) -> Bool {
  one != another
    and spelled.any(a => a.name == one and spelled.any(b => b.name == another and a.rows == b.rows))
}

test "a session is refused just if two pairs' or two sections' names are alike" (seed: Int) {
  var rng = random.new(seed)
  spelled = List.filled_by(rng.between(2, 10), _ => spell(edit rng))
  typed = Set.of(spelled.map(one => one.name)).keys()
  has_alike = typed.any(one => typed.any(another => were_made_alike(spelled, one, another)))

  // Either the pairs have these names, each in a section of its own, or the sections do.
  are_sections = each(false, true)
  pairs = if are_sections {
    List.filled_by(2 * typed.size, at => pair("pair {at}", 50, 0, section: typed[at % typed.size]))
  } else {
    List.filled_by(typed.size, at => pair(typed[at], 50, 0, section: "S{at}"))
  }

  results = results_for(pairs) catch e {
    (one, another) = match e {
      Refusal(:alike_pairs(a, b)) if not are_sections => (a, b)
      Refusal(:alike_sections(a, b)) if are_sections => (a, b)
      else => panic("the session has nothing else wrong")
    }

    expect were_made_alike(spelled, one, another)
    return
  }

  expect not has_alike
  expect results.awards.map(award => award.pair) == pairs
}
