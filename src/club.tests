import ../tests/samples { club_json, club_json_with, sample_club }

test "a grade is found by its exact name" {
  expect sample_club().grade("championship")?.points_per_table == 0.25
  expect sample_club().grade("Club") is none
}

test "a band of deals lasts until the next begins" {
  percents = [0, 11, 12, 17, 18, 23, 24, 1000].map(deals => sample_club().deal_band(deals)?.percent)
  expect percents == [none, none, 60, 60, 80, 80, 100, 100]
}

test "a row of places lasts until the next begins" {
  paid = [0, 2, 3, 4, 6, 7, 12, 1000].map(pairs => sample_club().place_row(pairs)?.percents.size)
  expect paid == [none, none, 1, 2, 2, 3, 5, 5]
}

test "the minimum size holds even where there's a row for fewer pairs" {
  strict = Club { ..sample_club(), minimum_pairs: 5 }
  expect strict.place_row(4) is none
  expect strict.place_row(5)?.from_pairs == 4
}

// Returns what's wrong with this club's file.
fn complaint_about(source: [u8]) -> Text {
  _ = json.decode_strict<Club>(source) catch e { return "{e.path}: {e.reason}" }
  "nothing"
}

// Returns what's wrong with the example's tables once `from` has been changed to `to`.
fn complaint(from: Str, to: Str) -> Text { complaint_about(club_json.replace(from, to)) }

// Returns what's wrong once the club grade, which is grades[0], has this setting.
fn grade_complaint(key: Str, value: Str) -> Text {
  complaint_about(club_json_with("club", [(key, value)]))
}

test "groups have to narrow from an open one" {
  expect complaint(`"A"`, `"A", "under": 900`)
    == "groups: must begin with the top group, which has no `under`"
  expect complaint(`, "under": 100`, each("", `, "under": 500`, `, "under": 501`))
    == "groups: must each have a lower `under` than the last"
}

test "names have to tell groups and grades apart" {
  expect complaint(`"B"`, `"A"`) == "groups: can't repeat a name"
  expect complaint(`"championship"`, `"club"`) == "grades: can't repeat a name"
  expect complaint(`"B"`, `" "`) == "groups[1].name: can't be blank"
  expect complaint(`"club"`, `""`) == "grades[0].name: can't be blank"
  expect complaint(`"C"`, `"A"`) == "groups: can't repeat a name"
  expect complaint(`"B"`, each(`"a"`, `"A "`)) == "nothing"
}

test "rows have to be in order, and cover every group that's large enough" {
  expect complaint(`"from_deals": 18`, `"from_deals": 12`)
    == "deals: must be in rising order of from_deals"
  expect complaint(`"from_pairs": 7`, `"from_pairs": 4`)
    == "places: must be in rising order of from_pairs"
  expect complaint(`"minimum_pairs": 3`, `"minimum_pairs": 2`)
    == ": places needs a row that covers minimum_pairs"
}

test "a lower place can't pay more, and no amount can be negative" {
  expect complaint("[100, 70]", "[70, 100]")
    == "places[1].percents: can't pay a place more than the one before it"
  expect complaint("[100]", "[100.01]") == "places[0].percents[0]: must be from 0 to 100"
  expect grade_complaint("cap", "-1.50") == "grades[0].cap: can't be negative"
}

test "a cap has to be in whole hundredths" {
  expect grade_complaint("cap", "1.505")
    == "grades[0].cap: must have at most 2 digits after the point"
}

test "a cap may be in quotes, and one that's null is no cap" {
  (written, cap): (Str, Cap?) = each((`"1.25"`, 1.25), ("null", none))
  expect json.decode_strict<Club>(club_json_with("club", [("cap", written)])).grades[0].cap == cap
}

test "an overall rate is written like any other rate" {
  key = "overall_points_per_table"
  expect grade_complaint(key, `"0.1234"`) == "nothing"
  expect grade_complaint(key, "-1") == "grades[0].{key}: can't be negative"
  expect grade_complaint(key, "0.12345")
    == "grades[0].{key}: must have at most 4 digits after the point"
}

test "a minimum award is written like any other amount of points" {
  (written, minimum): (Str, Points?) = each(("0.25", 0.25), (`"0.25"`, 0.25), ("null", none))
  source = club_json_with("club", [("minimum_award", written)])
  expect json.decode_strict<Club>(source).grades[0].minimum_award == minimum
}

test "a minimum is refused just if it's above its own grade's cap" {
  (cap, minimum, is_refused): (Str, Str, Bool) = each(
    ("1.50", "1.50", false),
    ("1.50", "1.51", true),
    ("0.01", "0.02", true),
    ("5.00", "4.50", false),  // This is above the other grade's cap, and group C's.
    ("null", "1000000", false),
  )
  expect complaint_about(club_json_with("club", [("cap", cap), ("minimum_award", minimum)]))
    == if is_refused { "grades[0]: minimum_award can't be above cap" } else { "nothing" }
}

test "a count can't be in quotes" {
  expect complaint(`"minimum_pairs": 3`, `"minimum_pairs": "3"`)
    == "minimum_pairs: must be a whole number"
}

test "a count starts at 1, and a rate, a percentage or a limit at 0" {
  expect complaint(`"minimum_pairs": 3`, `"minimum_pairs": 0`)
    == "minimum_pairs: must be at least 1"
  expect complaint(`"from_deals": 12`, `"from_deals": 0`)
    == "deals[0].from_deals: must be at least 1"
  expect complaint(`"from_pairs": 3`, `"from_pairs": 0`)
    == "places[0].from_pairs: must be at least 1"
  expect grade_complaint("points_per_table", "-0.0001")
    == "grades[0].points_per_table: can't be negative"
  expect complaint(`"percent": 60`, `"percent": -0.01`) == "deals[0].percent: can't be negative"
  expect complaint("[100]", "[-0.01]") == "places[0].percents[0]: must be from 0 to 100"
  expect complaint(`"under": 100`, `"under": -0.01`) == "groups[2].under: can't be negative"
}

// Returns what's wrong with the example's tables once one of its lists has been emptied.
fn complaint_without(list: Str) -> Text {
  source = club_json.utf8_lossy()
  (_, some(rest)) = source.cut_text("\"{list}\": [") else panic("the example has that list")
  complaint(rest.cut_text("\n  ]").0, "")
}

test "a club needs a group, a band of deals and a row of places" {
  expect complaint_without("groups")
    == "groups: must begin with the top group, which has no `under`"
  expect complaint_without("deals") == "deals: can't be empty"
  expect complaint_without("places") == "places: can't be empty"
}
