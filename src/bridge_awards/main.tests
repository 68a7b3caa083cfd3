// These tests run the real main on a simulated machine.
import bridge_awards { Group, Name, Pair }
import server/scenarios { CommandResult, run_command, start_command, write_file }
import /tests/draws { Draw }
import /tests/samples { club_json, club_with_overall, in_sections, pair, red_and_blue_json }
import /tests/samples { sample_club, session_json, the_seven, two_winners, two_winners_json }
import /tests/samples { with_copy }

const expected_report: [u8] = embed "../../example/report.txt"

fn with_tool(scene: fn()) {
  scenarios.run(main, autostart: false, () => {
    write_file("club.json", club_json)
    write_file("session.json", session_json)
    scene()
  })
}

// Runs the example with `from` changed to `to` in both files, and expects it to be refused.
fn expect_refusal(from: Str, to: Str, message: Str, session: [u8] = session_json) {
  write_file("club.json", club_json.replace(from, to))
  write_file("session.json", session.replace(from, to))
  expect run_command("club.json session.json")
    == CommandResult { exit_code: 1, stderr: "bridge_awards: {message}\n" }
}

test "the example prints its report" with scenarios {
  with_tool(() => {
    expect run_command("club.json session.json")
      == CommandResult { stdout: expected_report.utf8_lossy() }
  })
}

test "the command prints the library's report for any club and session" (draw: Draw)
    with scenarios {
  (club, session) = draw.inputs()
  expected = report.text(bridge_awards.award_session(club, session))
  with_tool(() => {
    write_file("club.json", json.encode(club))
    write_file("session.json", json.encode(session))
    expect run_command("club.json session.json") == CommandResult { stdout: expected }
  })
}

test "a mistake in a file is reported with its place, and nothing is awarded" with scenarios {
  with_tool(() => {
    expect_refusal(
      `"cap": 0.50`,
      `"cpa": 0.50`,
      "club.json: groups[2].cpa: line 5: cpa isn't allowed here. Did you mean cap?",
    )
    expect_refusal(`"nearest"`, `"even"`, "club.json: rounding: must be up, down or nearest")
    expect_refusal(
      `"deals": 24,`,
      `"deals": 24`,
      "session.json: must be JSON, but has a syntax error at line 4, column 3",
    )
    expect_refusal("Ito & Jones", " ", "session.json: pairs[4].name: can't be blank")
    expect_refusal(`"score": 62.50,`, "", "session.json: pairs[1].score: is needed")
    expect_refusal(
      `"score": 62.50,`,
      `"score": 62.50, "score": 70,`,
      "session.json: pairs[1].score: appears twice",
    )
    expect_refusal(`"deals": 24`, `"deals": -1`, "session.json: deals: can't be negative")
    expect_refusal(
      "62.50",
      "62.50001",
      "session.json: pairs[1].score: must have at most 4 digits after the point",
    )
    expect_refusal(
      "[12.30, 0]",
      "[12.30]",
      "session.json: pairs[4].experience: has the wrong number of items",
    )
    expect_refusal(
      "[12.30, 0]",
      "[12.30, -1]",
      "session.json: pairs[4].experience[1]: can't be negative",
    )
  })
}

test "a session that can't be awarded is refused" with scenarios {
  with_tool(() => {
    expect_refusal(`"grade": "club"`, `"grade": "gala"`, `the club has no grade named "gala"`)
    expect_refusal("Ito & Jones", "Chen & Diaz", `the pair "Chen & Diaz" is listed more than once`)
    expect_refusal("0.10", "9000000000", "the full award in group A is too large to work out")
    expect_refusal(
      "0.10",
      `0.10, "overall_points_per_table": 9000000000`,
      "the full award in group A (overall) is too large to work out",
    )
  })
}

test "sections and directions that don't make whole fields are refused" with scenarios {
  (from, to, message): (Str, Str, Str) = each(
    (`"R3", "section": "Red"`, `"R3"`, `the pair "R3" needs a section, since other pairs have one`),
    (
      `"direction": "NS", "score": 55`,
      `"score": 55`,
      `the pair "N2" needs a direction, since other pairs in its section have one`,
    ),
    ("EW", "NS", `section "Blue" has no EW pairs: give it both directions, or neither`),
    ("NS", "EW", `section "Blue" has no NS pairs: give it both directions, or neither`),
    ("N3", "R4", `the pair "R4" is listed more than once`),
    (
      `"NS", "score": 60`,
      `"ns", "score": 60`,
      "session.json: pairs[7].direction: must be NS or EW",
    ),
    (
      `"R1", "section": "Red"`,
      `"R1", "section": " "`,
      "session.json: pairs[0].section: can't be blank",
    ),
  )
  with_tool(() => expect_refusal(from, to, message, red_and_blue_json))
}

test "one direction alone is refused in a session without sections" with scenarios {
  message = "the session has no EW pairs: give it both directions, or neither"
  with_tool(() => expect_refusal("EW", "NS", message, two_winners_json))
}

fn expect_session_refused(session: Session, message: Str) {
  with_tool(() => {
    write_file("session.json", json.encode(session))
    expect run_command("club.json session.json")
      == CommandResult { exit_code: 1, stderr: "bridge_awards: {message}\n" }
  })
}

const why_alike = "differ only in capitals, white space or how an accent is typed"

// With two winners, Chen's section would also have no EW pairs.
test "alike sections are refused, before any complaint about directions" with scenarios {
  slip: Str = each("Red ", "red", "R ed")
  session = each(the_seven(), two_winners())
  expect_session_refused(
    in_sections(session, name => if name == "Chen & Diaz" { slip } else { "Red" }),
    "the sections \"Red\" and \"{slip}\" {why_alike}: spell each section one way",
  )
}

test "alike pairs are refused, in one section or two" with scenarios {
  (name, slip): (Str, Str) = each(
    ("Chen & Diaz", "Chen & Diaz "),
    ("Chen & Diaz", "CHEN & DIAZ"),
    ("Chen & Diaz", "Chen&Diaz"),
    ("Chen & Diaz", "Chen\u{A0}& Diaz"),
    ("Khan & López", "Khan & Lo\u{301}pez"),
    ("Khan & López", "KHAN & LÓPEZ"),
  )
  var session = with_copy(the_seven(), name, slip)
  if each(false, true) {
    session = in_sections(session, entered => if entered == slip { "Blue" } else { "Red" })
  }

  message = "the pairs \"{name}\" and \"{slip}\" {why_alike}: enter each pair once"
  expect_session_refused(session, message)
}

test "an exact repeat is called one, even after an alike name" with scenarios {
  session = each(the_seven(), with_copy(the_seven(), "Chen & Diaz", "CHEN & DIAZ"))
  expect_session_refused(
    with_copy(session, "Chen & Diaz", "Chen & Diaz"),
    `the pair "Chen & Diaz" is listed more than once`,
  )
}

test "a session with several mistakes is refused for one at a time" with scenarios {
  pairs: List<Pair> = [
    pair("Ann", 50, 0, section: "Red", direction: :north_south),
    pair("Di", 50, 0, section: "Red"),
    pair("Cy", 50, 0, section: "red", direction: :north_south),
    pair("ANN", 50, 0, section: "Red", direction: :north_south),
    pair("Bob", 50, 0),
    pair("Ann", 50, 0, section: "Red", direction: :north_south),
  ]
  (grade, entered, message): (Str, Size, Text) = each(
    ("gala", 6, `the club has no grade named "gala"`),
    ("club", 6, `the pair "Ann" is listed more than once`),
    ("club", 5, `the pair "Bob" needs a section, since other pairs have one`),
    ("club", 4, "the pairs \"Ann\" and \"ANN\" {why_alike}: enter each pair once"),
    ("club", 3, "the sections \"Red\" and \"red\" {why_alike}: spell each section one way"),
    ("club", 2, `the pair "Di" needs a direction, since other pairs in its section have one`),
    ("club", 1, `section "Red" has no EW pairs: give it both directions, or neither`),
  )
  expect_session_refused(Session { grade, deals: 24, pairs: pairs[..entered] }, message)
}

test "the first spelling that's like an earlier one is quoted, after that one" with scenarios {
  (names, quoted): (List<Name>, Str) = each(
    (["ann", "Ann", "ANN"], `"ann" and "Ann"`),
    (["Ann", "Bob", "BOB", "ANN"], `"Bob" and "BOB"`),
  )
  expect_session_refused(
    Session { ..the_seven(), pairs: names.map(name => pair(name, 50, 0)) },
    "the pairs {quoted} {why_alike}: enter each pair once",
  )
}

test "a refusal escapes a line break in a name, but not a tab" with scenarios {
  (name, shown): (Name, Str) = each(("A\nB", `A\x0aB`), ("A\tB", "A\tB"))
  expect_session_refused(
    Session { ..the_seven(), pairs: [pair(name, 50, 0), pair(name, 50, 0)] },
    "the pair \"{shown}\" is listed more than once",
  )
}

test "a full award that's too large is refused for its direction" with scenarios {
  message = "the full award in group A (NS) is too large to work out"
  with_tool(() => expect_refusal("0.10", "3000000000", message, two_winners_json))
}

test "a mistake in the club is reported alone, whatever is wrong with the session" with scenarios {
  session: List<u8> = each(session_json.replace(`"club"`, `"gala"`), [])
  message = "club.json: groups[2].cap: can't be 0: leave it out for no cap"
  with_tool(() => expect_refusal(`"cap": 0.50`, `"cap": 0`, message, session))
}

// Puts quotes around each number that comes after `key` on its line.
fn quote_numbers(source: [u8], key: Str) -> Text {
  var out = ""
  for line in source.utf8_lossy().lines() {
    (before, after) = line.cut_text(key)
    out.add(before)
    rest = after else continue
    out.add(key)

    var in_number = false
    for char in rest.chars {
      is_numeral = char.is_digit() or char == '.'
      if is_numeral != in_number { out.push('"') }
      in_number = is_numeral
      out.push_char(char)
    }
  }

  out
}

test "scores, points and percentages may be in quotes, but the deals may not" with scenarios {
  club = quote_numbers(club_json, "percent")
  session = quote_numbers(session_json, "score")
  expect club.contains(`"percent": "60"`) and club.contains(`["100", "70"]`)
  expect session.contains(`"score": "31.26", "experience": ["64", "99.99"]`)
  with_tool(() => {
    write_file("club.json", club)
    write_file("session.json", session)
    expect run_command("club.json session.json")
      == CommandResult { stdout: expected_report.utf8_lossy() }
    expect_refusal(`"deals": 24`, `"deals": "24"`, "session.json: deals: must be a whole number")
  })
}

// A club and a session for each way to be refused, whose message has this name in it.
fn refused_inputs(name: Name) -> List<(Club, Session)> {
  plain = pair(name, 50, 0)
  seated = pair("{name} too", 50, 0, section: name, direction: :east_west)
  mistakes: List<List<Pair>> = [
    [plain, plain],
    [plain, seated],
    [plain, pair("{name}\r", 50, 0)],
    [pair(name, 50, 0, section: "\t{name}"), seated],
    [pair(name, 50, 0, section: name), seated],
    [seated],
  ]

  lavish = Club { ..club_with_overall(9_000_000_000), groups: [Group { name }] }
  mistakes.map(pairs => (sample_club(), Session { ..the_seven(), pairs }))
    + [(sample_club(), Session { ..the_seven(), grade: "{name}?" }), (lavish, the_seven())]
}

fn expect_the_commands_words(name: Name) {
  with_tool(() => {
    for (club, session) in refused_inputs(name) {
      var words = ""
      _ = bridge_awards.award_session(club, session) catch e { words = "{e}" }
      write_file("club.json", json.encode(club))
      write_file("session.json", json.encode(session))
      expect run_command("club.json session.json")
        == CommandResult { exit_code: 1, stderr: "bridge_awards: {words}\n" }
    }
  })
}

test "a caller gets every refusal in the command's words" (name: Name) with scenarios {
  expect_the_commands_words(name)
}

test "a caller's words escape what the command's do" with scenarios {
  expect_the_commands_words("a\tb\n\u{1B}\u{7F}\u{85}\u{2028}\u{202E}\"\\é")
}

test "nulls, or an overall rate on another grade, leave the report as it was" with scenarios {
  tables = each(
    club_json.replace(`"points_per_table"`, `"overall_points_per_table": null, "points_per_table"`),
    club_json.replace("0.25", `0.25, "overall_points_per_table": 0.50`),
  )
  nulls = each("", `"section": null, "direction": null, `)
  with_tool(() => {
    write_file("club.json", tables)
    write_file("session.json", session_json.replace(`"score"`, nulls + `"score"`))
    expect run_command("club.json session.json")
      == CommandResult { stdout: expected_report.utf8_lossy() }
  })
}

test "a minimum of null or 0, or one on another grade, leaves the report as it was" with scenarios {
  tables = each(
    club_json.replace("1.50", `1.50, "minimum_award": null`),
    club_json.replace("1.50", `1.50, "minimum_award": 0`),
    club_json.replace("4.00", `4.00, "minimum_award": 0.25`),
  )
  with_tool(() => {
    write_file("club.json", tables)
    expect run_command("club.json session.json")
      == CommandResult { stdout: expected_report.utf8_lossy() }
  })
}

test "a minimum that's negative or isn't in whole hundredths is refused" with scenarios {
  (written, reason): (Str, Str) =
    each(("-0.01", "can't be negative"), ("0.255", "must have at most 2 digits after the point"))
  message = "club.json: grades[0].minimum_award: {reason}"
  with_tool(() => expect_refusal("1.50", `1.50, "minimum_award": ` + written, message))
}

test "a minimum above its grade's cap is refused, on any grade" with scenarios {
  (cap, minimum, at): (Str, Str, Int) =
    each(("1.50", "25", 0), ("1.50", "1.51", 0), ("4.00", "4.01", 1))
  message = "club.json: grades[{at}]: minimum_award can't be above cap"
  with_tool(() => expect_refusal(cap, "{cap}, \"minimum_award\": {minimum}", message))
}

test "a cap of 0 is refused, on any grade or group" with scenarios {
  (cap, owner): (Str, Str) =
    each(("1.50", "grades[0]"), ("4.00", "grades[1]"), ("0.50", "groups[2]"))
  zero: Str = each("0", "0.00", `"0"`)
  message = "club.json: {owner}.cap: can't be 0: leave it out for no cap"
  with_tool(() => expect_refusal(`"cap": ` + cap, `"cap": ` + zero, message))
}

test "a missing file or argument exits with 2" with scenarios {
  with_tool(() => {
    expect run_command("club.json x")
      == CommandResult { exit_code: 2, stderr: "bridge_awards: \"x\": no such file or folder\n" }
    expect run_command("club.json").exit_code == 2
    expect run_command("--help").stdout.contains("usage")
  })
}

test "output that's lost exits with 3" with scenarios {
  with_tool(() => {
    process = start_command("club.json session.json")
    process.close_output()
    expect process.wait_for_exit(1m) == 3
  })
}
