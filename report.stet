// Lists each pair's award and how it was reached, for people to read.

pub module

must only panic explicitly

import printf
import ./bridge_awards { Award, Results }
import ./src/contest { Contest, Placing }
import ./src/fields
import ./src/points { Rounding }
import ./src/purse { Purse }
import ./src/scope { Scope }

pub fn text(results: Results) -> Text {
  claim never panics

  // No name can send an escape to the terminal.
  claim every byte in result.bytes { byte == '\n' or (byte >= ' ' and byte != 127) }

  var out = ""
  add_lines(edit out, ["Grade: {results.grade.name}", "Deals: {results.deals}"])
  for contest in results.contests { add_lines(edit out, [""] + contest_lines(contest)) }
  for at in entry_order(results.awards) {
    add_lines(edit out, [""] + award_lines(results.awards[at]))
  }

  out
}

fn add_lines(edit out: Text, lines: [Text]) {
  for line in lines {
    // A line break or an escape in a name could otherwise forge a line of the report.
    out.add(printf.replace_control_chars(line))
    out.push('\n')
  }
}

// Returns the awards' indexes field by field, and from the highest score down within each.
fn entry_order(given: [Award]) -> List<Int> {
  claim is_permutation(result, range_list(0, given.size))
  claim every j in 0..result.size {
    every i in 0..j {
      first = given[result[i]].pair
      second = given[result[j]].pair
      if first.field() == second.field() {
        first.score > second.score or (first.score == second.score and result[i] < result[j])
      }
    }
  }

  sections = Set.of(given.map(award => award.pair.section))
  List.filled_by(given.size, at => Int(at)).sorted_by(at => {
    pair = given[at].pair
    (fields.turn(pair.field(), sections), -i128(pair.score.units))
  })
}

// A group's name with its label, such as "A (section Red, NS)" or "A (overall)".
pub fn title(group: Str, scope: Scope) -> Text { scope.title(group) }

fn contest_lines(contest: Contest) -> List<Text> {
  pairs = contest.field.scores.size
  size = "{pairs} {if pairs == 1 { "pair" } else { "pairs" }}"
  heading = "Group {title(contest.group, contest.scope)}: {size}"
  match contest.payout {
    :too_few_pairs => [heading, "  No awards: the group is below the minimum size"]
    :too_few_deals => [heading, "  No awards: too few deals were played"]
    :pays(purse) => [heading] + purse_lines(purse)
  }
}

fn purse_lines(purse: Purse) -> List<Text> {
  rate = shortest(purse.points_per_table.text())
  seated = purse.half_tables
  half = if seated % 2 == 1 { ".5" } else { "" }
  tables = "{seated / 2}{half} {if seated == 2 { "table" } else { "tables" }}"
  scale = "{rate} a table x {tables} x {shortest(purse.deals_percent.text())}% for the deals"
  places = purse.percents.map(percent => "{shortest(percent.text())}%")
  cap = if purse.cap is some(most) { ", and capped at {most}" } else { "" }
  var lines: List<Text> = [
    "  Full award: {scale} = {shortest(purse.full_award.text())}",
    "  Places pay: {if places.is_empty() { "nothing" } else { places.join(", ") }}",
  ]
  if purse.minimum_award is some(least) { lines.push("  Minimum award: {least}") }
  lines.push("  Awards are rounded {describe(purse.rounding)}{cap}")
  lines
}

table describe(rounding: Rounding) -> Str {
  :up      => "up"
  :down    => "down"
  :nearest => "to the nearest hundredth"
}

fn award_lines(award: Award) -> List<Text> {
  own_group = award.placings[award.placings.size - 1].group
  source = if award.won_in is some(group) and award.won_scope is some(scope) {
    " from group {title(group, scope)}"
  } else {
    ""
  }

  heading = "{award.pair.name} (group {own_group}, score {shortest(award.pair.score.text())})"
  ["{heading}: {award.points}{source}"] + award.placings.map(placing_line)
}

fn placing_line(placing: Placing) -> Text {
  "  {title(placing.group, placing.scope)}: {places(placing)}, {working(placing)}"
}

fn places(placing: Placing) -> Text {
  if placing.sharing == 1 { return "place {placing.place}" }
  "tied for places {placing.place}-{placing.place + placing.sharing - 1}"
}

fn working(placing: Placing) -> Text {
  prize = placing.prize else return "but the group gives no awards"
  if prize.percent == 0 { return "unpaid" }

  sharing = if placing.sharing > 1 { " shared by {placing.sharing}" } else { "" }
  cap = if prize.points < prize.uncapped { ", capped at {prize.points}" } else { "" }
  share = prize.raised_from else prize.uncapped
  raise = if prize.raised_from is none { "" } else { ", raised to {prize.uncapped}" }
  "{shortest(prize.percent.text())}% of the full award{sharing} comes to {share}{raise}{cap}"
}

fn shortest(decimal: Str) -> Text { decimal.without_trailing_zeros() }
