// These tests run the real main on a simulated machine.
import bridge_awards { Group, Name, Pair }
import server/scenarios { CommandResult, run_command, start_command, write_file }
import /tests/draws { Draw }
import /tests/samples { club_json, club_json_with, club_night, club_with_overall, in_sections }
import /tests/samples { pair, red_and_blue_json, sample_club, session_json, the_seven }
import /tests/samples { two_winners, two_winners_json, with_copy }

const example_report: [u8] = embed "../../example/report.txt"
const why_alike = "differ only in capitals, white space or how an accent is typed"

// Plays the scene on a machine that has these two files, which are the example's unless given.
fn with_files(club: [u8] = club_json, session: [u8] = session_json, scene: fn()) {
  files: [(Str, [u8]); 2] = [("club.json", club), ("session.json", session)]
  scenarios.run(main, autostart: false, files: files, scene)
}

fn run_on(club: [u8] = club_json, session: [u8] = session_json) -> CommandResult {
  var outcome = CommandResult {}
  with_files(club, session, () => { outcome = run_command("club.json session.json") })
  outcome
}

fn printing(report: [u8]) -> CommandResult { CommandResult { stdout: report.utf8_lossy() } }

// A refusal exits with 1, and prints no report.
fn refusal(message: Str) -> CommandResult {
  CommandResult { exit_code: 1, stderr: "bridge_awards: {message}\n" }
}

// Input that gives a report.

test "the example prints its report" with scenarios { expect run_on() == printing(example_report) }

test "the command prints the library's report for any club and session" (draw: Draw)
    with scenarios {
  (club, session) = draw.inputs()
  expect run_on(json.encode(club), json.encode(session))
    == printing(report.text(bridge_awards.award_session(club, session)))
}

test "nulls, or an overall rate on another grade, leave the report as it was" with scenarios {
  club = each(
    club_json.replace(`"points_per_table"`, `"overall_points_per_table": null, "points_per_table"`),
    club_json_with("championship", [("overall_points_per_table", "0.50")]),
  )
  nulls = each("", `"section": null, "direction": null, `)
  expect run_on(club, session_json.replace(`"score"`, nulls + `"score"`))
    == printing(example_report)
}

test "a minimum of null or 0, or one on another grade, leaves the report as it was" with scenarios {
  (grade, minimum): (Str, Str) = each(("club", "null"), ("club", "0"), ("championship", "0.25"))
  expect run_on(club_json_with(grade, [("minimum_award", minimum)])) == printing(example_report)
}

// Puts quotes around each number that comes after `key` on its line.
fn quote_numbers(source: [u8], key: Str) -> Text {
  var out = ""
  for line in source.utf8_lossy().lines() {
    (before, after) = line.cut_text(key)
    out.add(before)
    rest = after else continue
    out.add(key)

    var in_number = false
    for char in rest.chars {
      is_numeral = char.is_digit() or char == '.'
      if is_numeral != in_number { out.push('"') }
      in_number = is_numeral
      out.push_char(char)
    }
  }

  out
}

test "scores, points and percentages may be in quotes, but the deals may not" with scenarios {
  club = quote_numbers(club_json, "percent")
  session = quote_numbers(session_json, "score")
  expect club.contains(`"percent": "60"`) and club.contains(`["100", "70"]`)
  expect session.contains(`"score": "31.26", "experience": ["64", "99.99"]`)
  expect run_on(club, session) == printing(example_report)
  expect run_on(session: session_json.replace(`"deals": 24`, `"deals": "24"`))
    == refusal("session.json: deals: must be a whole number")
}

// Files that are refused.

test "a mistake in a file is reported with its place, and nothing is awarded" with scenarios {
  expect run_on(club_json.replace(`"cap": 0.50`, `"cpa": 0.50`))
    == refusal("club.json: groups[2].cpa: line 5: cpa isn't allowed here. Did you mean cap?")
  expect run_on(club_json.replace(`"nearest"`, `"even"`))
    == refusal("club.json: rounding: must be up, down or nearest")

  slips: List<(Str, Str, Str)> = [
    (`"deals": 24,`, `"deals": 24`, "must be JSON, but has a syntax error at line 4, column 3"),
    ("Ito & Jones", " ", "pairs[4].name: can't be blank"),
    (`"score": 62.50,`, "", "pairs[1].score: is needed"),
    (`"score": 62.50,`, `"score": 62.50, "score": 70,`, "pairs[1].score: appears twice"),
    (`"deals": 24`, `"deals": -1`, "deals: can't be negative"),
    ("62.50", "62.50001", "pairs[1].score: must have at most 4 digits after the point"),
    ("[12.30, 0]", "[12.30]", "pairs[4].experience: has the wrong number of items"),
    ("[12.30, 0]", "[12.30, -1]", "pairs[4].experience[1]: can't be negative"),
  ]
  for (from, to, message) in slips {
    expect run_on(session: session_json.replace(from, to)) == refusal("session.json: {message}")
  }
}

test "a minimum that's negative or isn't in whole hundredths is refused" with scenarios {
  (minimum, reason): (Str, Str) =
    each(("-0.01", "can't be negative"), ("0.255", "must have at most 2 digits after the point"))
  expect run_on(club_json_with("club", [("minimum_award", minimum)]))
    == refusal("club.json: grades[0].minimum_award: {reason}")
}

// The example caps the club grade at 1.50, and the championship at 4.00.
test "a minimum above its grade's cap is refused, on any grade" with scenarios {
  (grade, minimum, at): (Str, Str, Int) =
    each(("club", "25", 0), ("club", "1.51", 0), ("championship", "4.01", 1))
  expect run_on(club_json_with(grade, [("minimum_award", minimum)]))
    == refusal("club.json: grades[{at}]: minimum_award can't be above cap")
}

test "a cap of 0 is refused, on any grade or group" with scenarios {
  (owner, path): (Str, Str) =
    each(("club", "grades[0]"), ("championship", "grades[1]"), ("C", "groups[2]"))
  zero: Str = each("0", "0.00", `"0"`)
  expect run_on(club_json_with(owner, [("cap", zero)]))
    == refusal("club.json: {path}.cap: can't be 0: leave it out for no cap")
}

test "a mistake in the club is reported alone, whatever is wrong with the session" with scenarios {
  session: List<u8> = each(session_json.replace(`"grade": "club"`, `"grade": "gala"`), [])
  expect run_on(club_json_with("C", [("cap", "0")]), session)
    == refusal("club.json: groups[2].cap: can't be 0: leave it out for no cap")
}

// Sessions that are refused.

test "a session that can't be awarded is refused" with scenarios {
  expect run_on(session: session_json.replace(`"grade": "club"`, `"grade": "gala"`))
    == refusal(`the club has no grade named "gala"`)
  expect run_on(session: session_json.replace("Ito & Jones", "Chen & Diaz"))
    == refusal(`the pair "Chen & Diaz" is listed more than once`)
  expect run_on(club_json_with("club", [("points_per_table", "9000000000")]))
    == refusal("the full award in group A is too large to work out")
  expect run_on(club_json_with("club", [("overall_points_per_table", "9000000000")]))
    == refusal("the full award in group A (overall) is too large to work out")
}

test "a full award that's too large is refused for its direction" with scenarios {
  expect run_on(club_json_with("club", [("points_per_table", "3000000000")]), two_winners_json)
    == refusal("the full award in group A (NS) is too large to work out")
}

test "sections and directions that don't make whole fields are refused" with scenarios {
  (from, to, message): (Str, Str, Str) = each(
    (`"R3", "section": "Red"`, `"R3"`, `the pair "R3" needs a section, since other pairs have one`),
    (
      `"direction": "NS", "score": 55`,
      `"score": 55`,
      `the pair "N2" needs a direction, since other pairs in its section have one`,
    ),
    ("EW", "NS", `section "Blue" has no EW pairs: give it both directions, or neither`),
    ("NS", "EW", `section "Blue" has no NS pairs: give it both directions, or neither`),
    ("N3", "R4", `the pair "R4" is listed more than once`),
    (
      `"NS", "score": 60`,
      `"ns", "score": 60`,
      "session.json: pairs[7].direction: must be NS or EW",
    ),
    (
      `"R1", "section": "Red"`,
      `"R1", "section": " "`,
      "session.json: pairs[0].section: can't be blank",
    ),
  )
  expect run_on(session: red_and_blue_json.replace(from, to)) == refusal(message)
}

test "one direction alone is refused in a session without sections" with scenarios {
  expect run_on(session: two_winners_json.replace("EW", "NS"))
    == refusal("the session has no EW pairs: give it both directions, or neither")
}

// With two winners, Chen's section would also have no EW pairs.
test "alike sections are refused, before any complaint about directions" with scenarios {
  slip: Str = each("Red ", "red", "R ed")
  played = each(the_seven(), two_winners())
  session = in_sections(played, name => if name == "Chen & Diaz" { slip } else { "Red" })
  expect run_on(session: json.encode(session))
    == refusal("the sections \"Red\" and \"{slip}\" {why_alike}: spell each section one way")
}

test "alike pairs are refused, in one section or two" with scenarios {
  (name, slip): (Str, Str) = each(
    ("Chen & Diaz", "Chen & Diaz "),
    ("Chen & Diaz", "CHEN & DIAZ"),
    ("Chen & Diaz", "Chen&Diaz"),
    ("Chen & Diaz", "Chen\u{A0}& Diaz"),
    ("Khan & López", "Khan & Lo\u{301}pez"),
    ("Khan & López", "KHAN & LÓPEZ"),
  )
  together = with_copy(the_seven(), name, slip)
  apart = in_sections(together, entered => if entered == slip { "Blue" } else { "Red" })
  expect run_on(session: json.encode(each(together, apart)))
    == refusal("the pairs \"{name}\" and \"{slip}\" {why_alike}: enter each pair once")
}

test "the first spelling that's like an earlier one is quoted, after that one" with scenarios {
  (names, quoted): (List<Name>, Str) = each(
    (["ann", "Ann", "ANN"], `"ann" and "Ann"`),
    (["Ann", "Bob", "BOB", "ANN"], `"Bob" and "BOB"`),
  )
  expect run_on(session: json.encode(club_night(names.map(name => pair(name, 50, 0)))))
    == refusal("the pairs {quoted} {why_alike}: enter each pair once")
}

test "an exact repeat is called one, even after an alike name" with scenarios {
  session = each(the_seven(), with_copy(the_seven(), "Chen & Diaz", "CHEN & DIAZ"))
  expect run_on(session: json.encode(with_copy(session, "Chen & Diaz", "Chen & Diaz")))
    == refusal(`the pair "Chen & Diaz" is listed more than once`)
}

test "a session with several mistakes is refused for one at a time" with scenarios {
  pairs: List<Pair> = [
    pair("Ann", 50, 0, section: "Red", direction: :north_south),
    pair("Di", 50, 0, section: "Red"),
    pair("Cy", 50, 0, section: "red", direction: :north_south),
    pair("ANN", 50, 0, section: "Red", direction: :north_south),
    pair("Bob", 50, 0),
    pair("Ann", 50, 0, section: "Red", direction: :north_south),
  ]
  (grade, entered, message): (Str, Size, Text) = each(
    ("gala", 6, `the club has no grade named "gala"`),
    ("club", 6, `the pair "Ann" is listed more than once`),
    ("club", 5, `the pair "Bob" needs a section, since other pairs have one`),
    ("club", 4, "the pairs \"Ann\" and \"ANN\" {why_alike}: enter each pair once"),
    ("club", 3, "the sections \"Red\" and \"red\" {why_alike}: spell each section one way"),
    ("club", 2, `the pair "Di" needs a direction, since other pairs in its section have one`),
    ("club", 1, `section "Red" has no EW pairs: give it both directions, or neither`),
  )
  session = Session { grade, deals: 24, pairs: pairs[..entered] }
  expect run_on(session: json.encode(session)) == refusal(message)
}

// The words of a refusal.

test "a refusal escapes a line break in a name, but not a tab" with scenarios {
  (name, shown): (Name, Str) = each(("A\nB", `A\x0aB`), ("A\tB", "A\tB"))
  expect run_on(session: json.encode(club_night([pair(name, 50, 0), pair(name, 50, 0)])))
    == refusal("the pair \"{shown}\" is listed more than once")
}

test "a refusal escapes a line break in a file's name" with scenarios {
  with_files(() => {
    write_file("a\nb.json", club_json_with("C", [("cap", "-1")]))
    expect run_command("'a\nb.json' session.json")
      == refusal(`a\x0ab.json: groups[2].cap: can't be negative`)
  })
}

// A club and a session for each way to be refused, whose message has this name in it.
fn refused_inputs(name: Name) -> List<(Club, Session)> {
  plain = pair(name, 50, 0)
  east_west = pair("{name} too", 50, 0, section: name, direction: :east_west)
  mistakes: List<List<Pair>> = [
    [plain, plain],
    [plain, east_west],
    [plain, pair("{name}\r", 50, 0)],
    [pair(name, 50, 0, section: "\t{name}"), east_west],
    [pair(name, 50, 0, section: name), east_west],
    [east_west],
  ]

  lavish = Club { ..club_with_overall(9_000_000_000), groups: [Group { name }] }
  mistakes.map(pairs => (sample_club(), club_night(pairs)))
    + [(sample_club(), Session { ..the_seven(), grade: "{name}?" }), (lavish, the_seven())]
}

fn callers_words(club: Club, session: Session) -> Text {
  _ = bridge_awards.award_session(club, session) catch e { return "{e}" }
  panic("the session is refused")
}

test "a caller gets every refusal in the command's words" (name: Name) with scenarios {
  for (club, session) in refused_inputs(name) {
    expect run_on(json.encode(club), json.encode(session)) == refusal(callers_words(club, session))
  }
}

test "a caller's words escape what the command's do" with scenarios {
  for (club, session) in refused_inputs("a\tb\n\u{1B}\u{7F}\u{85}\u{2028}\u{202E}\"\\é") {
    expect run_on(json.encode(club), json.encode(session)) == refusal(callers_words(club, session))
  }
}

// The other exit codes.

test "a missing file or argument exits with 2" with scenarios {
  with_files(() => {
    expect run_command("club.json x")
      == CommandResult { exit_code: 2, stderr: "bridge_awards: \"x\": no such file or folder\n" }
    expect run_command("club.json").exit_code == 2
    expect run_command("--help").stdout.contains("usage")
  })
}

test "output that's lost exits with 3" with scenarios {
  with_files(() => {
    process = start_command("club.json session.json")
    process.close_output()
    expect process.wait_for_exit(1m) == 3
  })
}
