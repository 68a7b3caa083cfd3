// Awards a session, and picks out the parts of its results or its report that a test looks at.
import ../bridge_awards { Club, Pair, Points, Results, Session }
import ../report
import ./samples { club_night, sample_club, the_seven }

// The example club's results for a club night with these pairs.
pub fn results_for(pairs: [Pair]) -> Results {
  bridge_awards.award_session(sample_club(), club_night(pairs))
}

// What each pair receives, in the order that they were given.
pub fn paid(results: Results) -> List<Points> { results.awards.map(award => award.points) }

pub fn report_on(club: Club, session: Session) -> Text {
  report.text(bridge_awards.award_session(club, session))
}

pub fn example_report() -> Text { report_on(sample_club(), the_seven()) }

// Each contest's block or pair's entry that begins with `start`.
pub fn blocks(text: Str, start: Str) -> List<Str> {
  text.trim_end().split_text("\n\n").filter(lines => lines.starts_with(start))
}

// The first of those.
pub fn block(text: Str, start: Str) -> Text {
  blocks(text, start).first() else panic("the report has it")
}

// The first line of each pair's entry.
pub fn entries(text: Str) -> List<Str> { text.lines().filter(line => line.contains(", score ")) }

// The first line of each entry whose award isn't 0.00.
pub fn winners(text: Str) -> List<Str> {
  entries(text).filter(line => not line.ends_with(": 0.00"))
}
