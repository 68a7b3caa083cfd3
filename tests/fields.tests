// Sections and directions, which divide a session into fields that are ranked apart.
import ../bridge_awards { FieldId, Name, Score }
import ./outcomes { entries, paid, report_on, results_for }
import ./samples { pair, sample_club, two_winners }

test "two directions have their own winners and places, and share their tables" {
  report = report_on(sample_club(), two_winners())
  expect report.lines()
      .filter(line => ["Group", "  Full", "  Places", "  No"].any(start => line.starts_with(start)))
      .join("\n")
    == """
      Group A (NS): 4 pairs
        Full award: 0.1 a table x 3.5 tables x 100% for the deals = 0.35
        Places pay: 100%, 70%
      Group B (NS): 3 pairs
        Full award: 0.1 a table x 2 tables x 100% for the deals = 0.2
        Places pay: 100%
      Group C (NS): 1 pair
        No awards: the group is below the minimum size
      Group A (EW): 3 pairs
        Full award: 0.1 a table x 3.5 tables x 100% for the deals = 0.35
        Places pay: 100%
      Group B (EW): 1 pair
        No awards: the group is below the minimum size
      Group C (EW): 1 pair
        No awards: the group is below the minimum size
      """
  expect entries(report) == [
    "Chen & Diaz (group B, score 62.5): 0.35 from group A (NS)",
    "Adams & Baker (group A, score 58.33): 0.25 from group A (NS)",
    "Ito & Jones (group C, score 52.08): 0.00",
    "Khan & López (group B, score 45.83): 0.00",
    "Gupta & Haas (group A, score 58.33): 0.35 from group A (EW)",
    "Evans & Fofana (group A, score 41.67): 0.00",
    "Meyer & Novak (group C, score 31.26): 0.00",
  ]
}

test "each section is ranked apart, and a name that isn't alike makes another section" {
  sections: List<Name> = ["Red", each("Blue", "Réd", "Red.")]
  results = results_for(List.filled_by(7, i => {
    pair("pair {i}", Score.units(-i), 900, section: sections[i % 2])
  }))

  expect paid(results) == [0.20, 0.15, 0.14, 0, 0, 0, 0]
  expect results.awards[1].won_scope == :field(FieldId { section: sections[1] })
}
