// Compares the report with a model, which shares no code with it, even to write a number.
import ../bridge_awards { Award, Club, Contest, Placing, Purse, Results, Scope, Session }
import ../report
import ./draws { Draw }

// Writes a number that has `digits` decimal places, without the zeros at its end.
fn figure(units: Int, digits: Size) -> Text {
  if units < 0 { return "-" + figure(-units, digits) }
  if digits == 0 { return "{units}" }
  if units % 10 == 0 { return figure(units / 10, digits - 1) }

  one = Int(10).pow(digits)
  "{units / one}.{(units % one).zero_pad(digits)}"
}

fn hundredths(units: Int) -> Text { "{units / 100}.{(units % 100).zero_pad(2)}" }

fn model_label(scope: Scope) -> Text {
  :field(field) = scope else return " (overall)"
  var parts = List<Text>()
  if field.section is some(name) { parts.push("section {name}") }
  if field.direction is some(:north_south) { parts.push("NS") }
  if field.direction is some(:east_west) { parts.push("EW") }
  if parts.is_empty() { "" } else { " ({parts.join(", ")})" }
}

fn model_purse(purse: Purse, contest: Contest, club: Club, results: Results) -> Text {
  for_deals = results.deals_percent else panic("the group pays")
  var rate = results.grade.points_per_table
  if contest.scope is :overall {
    rate = results.grade.overall_points_per_table else panic("it has a rate")
  }

  seated = results.awards.count(award => {
    if contest.scope is :field(field) and field.section != award.pair.section { return false }
    award.placings.any(placing => placing.group == contest.group)
  })

  tenths_of_tables = seated * 10 / 2
  var out = "  Full award: {figure(rate.units, 4)} a table"
  out += " x {figure(tenths_of_tables, 1)} table{if seated == 2 { "" } else { "s" }}"
  out += " x {figure(for_deals.units, 2)}% for the deals = {figure(purse.full_award.units, 9)}\n"

  out += "  Places pay:"
  for index, percent in purse.percents {
    out += "{if index > 0 { "," } else { "" }} {figure(percent.units, 2)}%"
  }

  if purse.percents.is_empty() { out += " nothing" }

  least = results.grade.minimum_award?.units else 0
  if least > 0 and purse.full_award > 0 { out += "\n  Minimum award: {hundredths(least)}" }

  out += "\n  Awards are rounded "
  out += if club.rounding is :nearest { "to the nearest hundredth" } else { club.rounding.name }
  if purse.cap is some(cap) { out += ", and capped at {hundredths(cap.units)}" }
  out + "\n"
}

fn model_placing(placing: Placing) -> Text {
  last = placing.place + placing.sharing - 1
  is_tied = last > placing.place
  var out = "  {placing.group}{model_label(placing.scope)}: "
  out += if is_tied { "tied for places {placing.place}-{last}" } else { "place {last}" }
  prize = placing.prize else return out + ", but the group gives no awards\n"
  if prize.percent == 0 { return out + ", unpaid\n" }

  out += ", {figure(prize.percent.units, 2)}% of the full award"
  if is_tied { out += " shared by {placing.sharing}" }
  out += " comes to "
  if prize.raised_from is some(share) { out += "{hundredths(share.units)}, raised to " }
  out += hundredths(prize.uncapped.units)
  if prize.points != prize.uncapped { out += ", capped at {hundredths(prize.points.units)}" }
  out + "\n"
}

fn model_entry(club: Club, award: Award) -> Text {
  own_group = club.groups[award.placings.count(own => own.scope is not :overall) - 1].name
  var out = "\n{award.pair.name} (group {own_group}, score {figure(award.pair.score.units, 4)}): "
  out += hundredths(award.points.units)
  if award.won_in is some(source) { out += " from group {source}" }
  if award.won_scope is some(scope) { out += model_label(scope) }
  out += "\n"
  for placing in award.placings { out += model_placing(placing) }
  out
}

fn model_report(club: Club, session: Session, results: Results) -> Text {
  var out = "Grade: {session.grade}\nDeals: {session.deals}\n"
  placings = results.awards.flat_map(award => award.placings)
  for contest in results.contests {
    pairs =
      placings.count(placing => placing.group == contest.group and placing.scope == contest.scope)
    out += "\nGroup {contest.group}{model_label(contest.scope)}: "
    out += "{pairs} pair{if pairs == 1 { "" } else { "s" }}\n"
    out += match contest.payout {
      :too_few_pairs => "  No awards: the group is below the minimum size\n"
      :too_few_deals => "  No awards: too few deals were played\n"
      :pays(purse) => model_purse(purse, contest, club, results)
    }
  }

  for contest in results.contests {
    if contest.group != club.groups[0].name { continue }

    in_field = results.awards.filter(award => award.placings[0].scope == contest.scope)
    for score in Set.of(in_field.map(award => award.pair.score.units)).keys().sorted().reversed() {
      for award in in_field {
        if award.pair.score.units == score { out += model_entry(club, award) }
      }
    }
  }

  out
}

fn expect_the_models_report(inputs: (Club, Session)) {
  (club, session) = inputs
  results = bridge_awards.award_session(club, session)
  expect report.text(results) == model_report(club, session, results)
}

test "the whole report matches the model" (draw: Draw) { expect_the_models_report(draw.inputs()) }

test "the report on a session of each size matches the model" {
  for draw in draws.one_of_each_size() { expect_the_models_report(draw.inputs()) }
}

// Here the counts of pairs and tables, the places and the ties reach four digits.
test "the report on a field of thousands matches the model" {
  expect_the_models_report(draws.inputs_for(seed: each(0..4), pairs: each(1000, 2000, 2001)))
}
