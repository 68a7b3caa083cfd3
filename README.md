# Bridge club ranking awards

A Stet library that turns a duplicate bridge session's results into ranking points, and a small
command that lists each pair's award and how it was reached.

    stet build src/bridge_awards/main.stet -o tmp/bridge_awards
    tmp/bridge_awards example/club.json example/session.json

That prints [example/report.txt](example/report.txt), which has an entry like this for each pair:

    Ito & Jones (group C, score 52.08): 0.14 from group B
      A: place 4, unpaid
      B: place 2, 70% of the full award comes to 0.14
      C: place 1, but the group gives no awards

It exits with 1 for a mistake in either file, 2 for a wrong command line or a file that can't be
read, and 3 if the output was lost.

## How an award is reached

A section without directions is one *field*, and a section with directions is two. If no pair names
a section, the session is one section. In each field, each group ranks its own pairs and those of
every group below it, from the highest score down. If the grade has an overall rate, each group also
ranks the whole session as one field, at that rate, so all of its scores have to be on
[one scale](#overall-awards-need-one-scale).

1. The group's *full award* is the grade's points per table, times the group's tables, times the
   percentage for the deals played. Two pairs make a table, and an odd pair makes half of one.
   The tables are the whole section's, so both directions play for the same full award.
2. Each place pays a percentage of that. The places that are paid, and the minimum size, go by the
   group's pairs in the field. Tied pairs share equally all the places that they occupy, including
   any unpaid ones.
3. The share is rounded to hundredths, raised to the grade's minimum award if that applies, and then
   held to the grade's cap and the group's. Nothing is rounded before this.
4. The pair receives the largest of its awards, from its field or overall. Among equal ones, the
   source is the highest group, and within it the field before overall.

## A night with two winners

Enter both directions in one session, and give every pair its `direction`, as in
[example/two_winners.json](example/two_winners.json):

    {"name": "Chen & Diaz", "direction": "NS", "score": 62.50, "experience": [410.15, 95]},
    {"name": "Gupta & Haas", "direction": "EW", "score": 58.33, "experience": [640, 512.08]},

Its four NS pairs and three EW pairs make 3.5 tables, so each direction's winners receive 0.35.
`tmp/bridge_awards example/club.json example/two_winners.json` lists them like this:

    Chen & Diaz (group B, score 62.5): 0.35 from group A (NS)
      A (NS): place 1, 100% of the full award comes to 0.35
      B (NS): place 1, 100% of the full award comes to 0.20

    Gupta & Haas (group A, score 58.33): 0.35 from group A (EW)
      A (EW): place 1, 100% of the full award comes to 0.35

For a larger event, also give every pair a `section`, and the grade an `overall_points_per_table`.
The report then has labels such as `A (section Red, EW)` and `A (overall)`. It goes field by field,
with sections in order of first appearance and NS before EW.

## Overall awards need one scale

**Put every section's and direction's scores on one scale, such as percentages.** The overall
ranking compares scores as they're given. They don't show their scale, so nothing can warn you. Raw
matchpoints grow with a section's size, and would send the overall awards to the larger section.

Take the example club with an overall rate of 0.20, 24 deals, and every player on 600 points. Red's
pairs score 36, 30, 24, 21, 18 and 15 out of 48. Blue's score 53, 51, 50, 49, 48, 48, 47, 46, 45 and
43 out of 96. Red's winner did far better, but is only paid for it if the scores are percentages:

| Scores entered as | Red's winner | Blue's winner |
|-|-|-|
| Raw matchpoints (wrong) | 36 receives 0.30, from its section | 53 receives 1.50, overall |
| Percentages | 75.00 receives 1.50, overall | 55.21 receives 0.80, overall |

## A minimum award

On a small or short night, a paid place can be worth very little. To promise a minimum for placing,
give the grade a `minimum_award`, in points. Left out, `null` or 0, there's no minimum.

    {"name": "club", "points_per_table": 0.10, "cap": 1.50, "minimum_award": 0.25},

Each ranking where it applies then has the line `Minimum award: 0.25`, and Ito's entry reads:

    Ito & Jones (group C, score 52.08): 0.25 from group B
      A: place 4, unpaid
      B: place 2, 70% of the full award comes to 0.14, raised to 0.25
      C: place 1, but the group gives no awards

- It's for every paid place, in every group, in each field and overall. A place is paid if its
  percentage is above 0, even if its share rounds to 0.00.
- A tie is paid if any place that it occupies is, and each of its pairs gets the whole minimum.
- It isn't scaled by tables or deals. But it doesn't apply in a ranking with too few pairs or deals
  to give awards, or whose full award is 0.
- The pair's award and its source are chosen from the raised amounts.
- A club is refused if any grade's minimum is above that grade's own `cap`. It may equal it.
- **A group's cap still holds, even if it's below the minimum.** With a minimum of 0.60, a group
  that's capped at 0.50 pays 0.50, and the line ends `raised to 0.60, capped at 0.50`. To pay the
  whole minimum in every group, keep each group's cap at or above it.

## The input

The club's tables, as in [example/club.json](example/club.json), whose numbers are made up:

| Field | Meaning |
|-|-|
| `groups` | From the top down, each with a `name` and an optional `cap`. All but the first have an `under`, and are for pairs whose players each hold fewer lifetime points than that. |
| `minimum_pairs` | A group gives no awards if fewer pairs than this compete in it. |
| `grades` | Each with a `name`, `points_per_table`, and optionally an `overall_points_per_table`, a `cap` and a `minimum_award`, which can't be above that cap. |
| `deals` | In rising order. A session of `from_deals` or more pays `percent`. One that's too short for the first band gives no awards. |
| `places` | In rising order, starting at or below `minimum_pairs`. A group of `from_pairs` or more pays `percents` to first, second and so on. None may be above 100, or above the one before it. |
| `rounding` | `up`, `down` or `nearest`, which takes a half up. |

A `cap` of 0 is refused, on a group or a grade. For no cap, leave it out.

The session, as in [example/session.json](example/session.json), has a `grade`, the number of
`deals`, and `pairs`. Each pair has a `name` of its own, a `score`, and the `experience` of its two
players, in lifetime points. It may also have a `section`, and a `direction` of `"NS"` or `"EW"`.
Either every pair has a section or none does. Within a section, either no pair has a direction, or
every pair has one and both directions are used. `null` means that something is left out.

A higher `score` is better, and scores are compared as they're given. **Put every section and
direction on one scale, such as percentages.** In [the example](#overall-awards-need-one-scale),
winners on 36 out of 48 and 53 out of 96 receive 0.30 and 1.50 if they're entered as 36 and 53. As
75.00 and 55.21, they rightly receive 1.50 and 0.80.

**Spell each name the same way every time.** Two names are *alike* if they differ only in capitals,
in white space anywhere, or in whether an accented letter is one character or two. A session is
refused if two sections' names are alike, or if two pairs' names are alike or the same, even in
different sections. The message quotes both spellings. Names are never merged or rewritten.

**Any other difference still makes another pair or section,** such as swapped partners, a dropped
accent or a zero-width space. A pair that's entered as both `Chen & Diaz` and `Diaz & Chen`, or as
both `Khan & López` and `Khan & Lopez`, is paid twice. Capitals follow Unicode's general rules, so
`ß` is like `SS` and `ss`, but Turkish `ı` isn't like `I`. Groups' and grades' names are compared
exactly.

Scores and points per table may have four decimal places, and other points and percentages two.
A number with more is refused, and so is an unknown field.

## The library

`award_session` does all the work, and uses no files. Its answer has every step as data, and
`report.text` puts that in words. To use them in your own project, run
`stet add DIR club/bridge_awards` there, where DIR is this folder and `club` is any scope you like.

```stet
import json
import club/bridge_awards { Club, Session }

pub fn print_awards(club_json: [u8], session_json: [u8]) {
  club = json.decode_strict<Club>(club_json)
  session = json.decode_strict<Session>(session_json)
  results = bridge_awards.award_session(club, session) catch refusal {
    Console.print("{refusal}")  // Such as: the pair "Chen & Diaz" is listed more than once
    return
  }

  for award in results.awards { Console.print("{award.pair.name}: {award.points}") }
}
```

`award_session` fails with a `Refusal`, or with `TooLarge` for a full award that's too large. Either
one prints in the command's own words, which tell the director what to mend. Both are data too, so
you can match a reason such as `Refusal(:alike_pairs(one, another))`. A mistake in the club's tables
fails earlier, in `json.decode_strict`, with the field's `path` and a `reason`. A program that
builds its own club has to keep the same rules, or it crashes at that line.

Each `Contest` and `Placing` has a `group` and a `scope`, which is `:overall` or
`:field(FieldId { section, direction })`. An award's source is its `won_in` and `won_scope`. A
contest's `Purse` has the rate and the tables that gave its full award, and `report.title` writes a
group's name with its label.

A `Purse` has a `minimum_award` where one applies. If a share was raised to it, the `Prize` has that
share in `raised_from`, and the minimum in `uncapped`, which is always the amount before the caps.

## What's proved and what's tested

These are proved of the data that `award_session` returns, for every club and session. A *ranking*
is one group, in one field or overall. The claims are on that function and in promises.stet, and
they take it on trust that Stet's own libraries work as described.

- Every pair is listed once. It's ranked once in each group that it qualifies for, in its own field
  and any overall, and nowhere else. Its place in a ranking is one more than the number of pairs
  there that scored better.
- Its award in each ranking is what steps 1 to 3 above give. It's never above the grade's cap, or
  the cap of the group that pays it, and no cap cuts it to 0.00.
- The working is right too: the grade, the deals and their percentage, each ranking's rate, tables,
  full award, places and minimum award, and each pair's percentage and its share, both before the
  minimum and before the caps.
- Each field's groups are listed once, from the top down, and then any overall ones. The order of
  the fields themselves is only tested.
- A pair receives the largest of its awards. The source that's named is as step 4 says, and none is
  named for 0.00.
- No score in another field changes a pair's place or award in its own.
- Pairs that tie in a ranking receive identical awards there, in whole hundredths. One of them may
  still win more in another ranking.
- Rounding moves a share by less than a hundredth, and only as the club chose (src/points.stet).
- A ranking pays nothing to a pair that neither has nor shares a paid place.
- Where a minimum award applies, a pair that has or shares a paid place wins at least that much
  there, or the group's cap if that's lower. No pair wins less, in any ranking or in the end, than
  it would without the minimum. If the grade has none, no share is raised.
- A ranking below the minimum size gives nothing, and its pairs are still ranked in their others.
- Take two pairs in one field. If the first scored at least as well, and is in the same group or a
  less experienced one, it receives at least as much. Less experience never puts a pair in a higher
  group.
- A session is refused exactly when it has an unknown grade, a repeated pair's name, two alike
  pairs' or sections' names, sections or directions that break the rules above (src/fields.stet), or
  a ranking that gives awards and whose full award is more than about 9.2 billion points. The reason
  given is true. The proof takes two spellings as alike if they have the same key (src/names.stet).
  That the key ignores just capitals, white space and how an accent is typed is only tested.
- `award_session` always ends, and never crashes, given enough memory.

**That the printed report shows those awards, and shows every pair, is only tested.** Just this much
is proved of the report and the command:

- `report.text` never crashes, given enough memory, even on results that a caller has built.
- Sorting the pairs for the report loses none, and puts each field's pairs from the highest score
  down, with ties in the order given. That the report goes field by field, and prints the pairs as
  they were sorted, is only tested.
- The report holds no ASCII control character but line breaks. That a name can't add a line break,
  or a Unicode control, is only tested.
- If the command is asked for a report and exits with 0, it has printed exactly `report.text` of the
  library's answer for the club and session that it read.

The other rules under "The input", such as the order of the club's tables, are checked as each value
is read or built. JSON that breaks one is refused. A program that builds such a value itself
crashes at that line, so check a user's values first, or read them with `json.decode_strict`.

Reading the files, the report's words and figures, the error messages and the other exit codes are
only tested. Besides fixed examples, the tests make up clubs of up to six groups and four grades,
with sessions of every size up to 120, both as one field and divided into sections and directions.
On those they compare all of the library's answer with a slow model, and the whole report with
another, and they put such clubs through the command as JSON. The report is also compared on fields
of up to 2,001 pairs. That a grade without a minimum award leaves no sign of one in the report is
among these tests. One script runs the built command on 100,000 pairs, in one field and in 4,000
sections, and another adds the library to a new project and runs the sample above there.
