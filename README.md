# Bridge club ranking awards

Duplicate bridge clubs award lifetime ranking points to the pairs who finish well. This program
works those points out. You give it the club's award tables and one session's final scores, and it
lists each pair's award and how it was reached. It's a small command for directors, and a Stet
library for programmers.

A club sorts its pairs into *groups* by experience, so that newer players have something to win. A
pair competes in its own group and in every group above it, and receives only the largest of its
awards. A club also has a *grade* for each kind of event, such as an ordinary night or a
championship, and the grade says how many points are at stake.

## Award a night's results

First write down the club's tables, which you can use again for every session. This is
[example/club.json](example/club.json), whose numbers are made up. Group A is open to everyone, B is
for players with under 500 points, and C is for those with under 100.

```json
{
  "groups": [
    {"name": "A"},
    {"name": "B", "under": 500},
    {"name": "C", "under": 100, "cap": 0.50}
  ],
  "minimum_pairs": 3,
  "grades": [
    {"name": "club", "points_per_table": 0.10, "cap": 1.50},
    {"name": "championship", "points_per_table": 0.25, "cap": 4.00}
  ],
  "deals": [
    {"from_deals": 12, "percent": 60},
    {"from_deals": 18, "percent": 80},
    {"from_deals": 24, "percent": 100}
  ],
  "places": [
    {"from_pairs": 3, "percents": [100]},
    {"from_pairs": 4, "percents": [100, 70]},
    {"from_pairs": 7, "percents": [100, 70, 50]},
    {"from_pairs": 9, "percents": [100, 70, 50, 35]},
    {"from_pairs": 12, "percents": [100, 70, 50, 35, 20]}
  ],
  "rounding": "nearest"
}
```

Then write down the session. This is [example/session.json](example/session.json). Each pair has a
name, a final score, and the lifetime points that its two players already hold.

```json
{
  "grade": "club",
  "deals": 24,
  "pairs": [
    {"name": "Adams & Baker", "score": 58.33, "experience": [1250.40, 830]},
    {"name": "Chen & Diaz", "score": 62.50, "experience": [410.15, 95]},
    {"name": "Evans & Fofana", "score": 41.67, "experience": [2200, 40.50]},
    {"name": "Gupta & Haas", "score": 58.33, "experience": [640, 512.08]},
    {"name": "Ito & Jones", "score": 52.08, "experience": [12.30, 0]},
    {"name": "Khan & López", "score": 45.83, "experience": [150, 220.75]},
    {"name": "Meyer & Novak", "score": 31.26, "experience": [64, 99.99]}
  ]
}
```

From this folder, build the command and give it the two files:

```sh
stet build src/bridge_awards/main.stet -o tmp/bridge_awards
tmp/bridge_awards example/club.json example/session.json
```

It prints what each group pays, and then each pair's award with its working:

```text
Grade: club
Deals: 24

Group A: 7 pairs
  Full award: 0.1 a table x 3.5 tables x 100% for the deals = 0.35
  Places pay: 100%, 70%, 50%
  Awards are rounded to the nearest hundredth, and capped at 1.50

Group B: 4 pairs
  Full award: 0.1 a table x 2 tables x 100% for the deals = 0.2
  Places pay: 100%, 70%
  Awards are rounded to the nearest hundredth, and capped at 1.50

Group C: 2 pairs
  No awards: the group is below the minimum size

Chen & Diaz (group B, score 62.5): 0.35 from group A
  A: place 1, 100% of the full award comes to 0.35
  B: place 1, 100% of the full award comes to 0.20

Adams & Baker (group A, score 58.33): 0.21 from group A
  A: tied for places 2-3, 120% of the full award shared by 2 comes to 0.21

Gupta & Haas (group A, score 58.33): 0.21 from group A
  A: tied for places 2-3, 120% of the full award shared by 2 comes to 0.21

Ito & Jones (group C, score 52.08): 0.14 from group B
  A: place 4, unpaid
  B: place 2, 70% of the full award comes to 0.14
  C: place 1, but the group gives no awards

Khan & López (group B, score 45.83): 0.00
  A: place 5, unpaid
  B: place 3, unpaid

Evans & Fofana (group A, score 41.67): 0.00
  A: place 6, unpaid

Meyer & Novak (group C, score 31.26): 0.00
  A: place 7, unpaid
  B: place 4, unpaid
  C: place 2, but the group gives no awards
```

If there's a mistake in either file, the command says what to mend, prints no report, and exits
with 1. It exits with 2 for a wrong command line or a file that can't be read, and with 3 if the
output was lost.

### How an award is reached

Each group ranks its own pairs and those of every group below it, from the highest score down. One
such ranking is called a *contest*.

1. A contest's *full award* is the grade's points per table, times the group's tables, times the
   percentage for the deals played. Two pairs make a table, and an odd pair makes half of one.
2. Each place pays a percentage of that. The number of pairs in the contest decides which places are
   paid, and whether it's large enough to give awards at all. Tied pairs share equally all the
   places that they occupy, including any unpaid ones.
3. The share is rounded to hundredths, raised to the grade's minimum award if that applies, and then
   held to the grade's cap and the group's. Nothing is rounded before this.
4. The pair receives the largest of its awards. If several are equal, the report names the highest
   group as the source.

### Two winners, or several sections

If North-South and East-West have separate winners, enter both in one session, and give every pair a
`direction` of `"NS"` or `"EW"`. For a larger event, also give every pair a `section`. If no pair
names a section, the whole session is one section.

A *field* is a section without directions, or one direction of a section. Each group holds a contest
in each field. Its paid places and its minimum size go by its pairs in that field, but its tables
are counted over the whole section, so both directions play for the same full award.

[example/two_winners.json](example/two_winners.json) has the same seven pairs, four NS and three EW.
They make 3.5 tables, so each direction's winners receive 0.35.
`tmp/bridge_awards example/club.json example/two_winners.json` lists them like this:

    Chen & Diaz (group B, score 62.5): 0.35 from group A (NS)
      A (NS): place 1, 100% of the full award comes to 0.35
      B (NS): place 1, 100% of the full award comes to 0.20

    Gupta & Haas (group A, score 58.33): 0.35 from group A (EW)
      A (EW): place 1, 100% of the full award comes to 0.35

With sections, the labels look like `A (section Red, EW)`. The report goes field by field, with
sections in order of first appearance and NS before EW.

### Overall awards need one scale

If you give the grade an `overall_points_per_table`, each group also holds an *overall* contest for
the whole session, at that rate, with a label such as `A (overall)`. A pair still receives only its
largest award. If a group pays it the same in its field as overall, the field is the source.

**Put every section's and direction's scores on one scale, such as percentages.** An overall
contest compares scores as they're given. They don't show their scale, so nothing can warn you. Raw
matchpoints grow with a section's size, and would send the overall awards to the larger section.

Take the example club with an overall rate of 0.20, 24 deals, and every player on 600 points. Red's
pairs score 36, 30, 24, 21, 18 and 15 out of 48. Blue's score 53, 51, 50, 49, 48, 48, 47, 46, 45 and
43 out of 96. Red's winner did far better, but is only paid for it if the scores are percentages:

| Scores entered as | Red's winner | Blue's winner |
|-|-|-|
| Raw matchpoints (wrong) | 36 receives 0.30, from its section | 53 receives 1.50, overall |
| Percentages | 75.00 receives 1.50, overall | 55.21 receives 0.80, overall |

### A minimum award

On a small or short night, a paid place can be worth very little. To promise a minimum for placing,
give the grade a `minimum_award`, in points. If it's left out, `null` or 0, there's no minimum, and
the report shows no sign of one.

    {"name": "club", "points_per_table": 0.10, "cap": 1.50, "minimum_award": 0.25},

Each contest where it applies then has the line `Minimum award: 0.25`, and Ito's entry reads:

    Ito & Jones (group C, score 52.08): 0.25 from group B
      A: place 4, unpaid
      B: place 2, 70% of the full award comes to 0.14, raised to 0.25
      C: place 1, but the group gives no awards

The minimum is for every paid place, in every contest. A place is paid if its percentage is above 0,
even if its share rounds to 0.00. A tie is paid if any place that it occupies is, and each of its
pairs gets the whole minimum. A pair's award and its source are chosen from the raised amounts.

The minimum isn't scaled by tables or deals. But it doesn't apply in a contest that has too few
pairs or deals to give awards, or whose full award is 0.

A grade's minimum may equal that grade's own `cap`, but the club is refused if it's higher. **A
group's cap still holds, even if it's below the minimum.** With a minimum of 0.60, a group that's
capped at 0.50 pays 0.50, and the line ends `raised to 0.60, capped at 0.50`. To pay the whole
minimum in every group, keep each group's cap at or above it.

### What the two files may hold

The club's file has these keys:

| Key | Meaning |
|-|-|
| `groups` | The groups go from the top down, and each has a `name` and an optional `cap`. All but the first have an `under`, and are for pairs whose players each hold fewer lifetime points than that. |
| `minimum_pairs` | A contest gives no awards if it has fewer pairs than this. |
| `grades` | Each grade has a `name` and its `points_per_table`. It may also have an `overall_points_per_table`, a `cap` and a `minimum_award`. |
| `deals` | The bands go in rising order. A session of `from_deals` or more pays `percent`. One that's too short for the first band gives no awards. |
| `places` | The rows go in rising order, starting at or below `minimum_pairs`. A contest of `from_pairs` or more pays `percents` to first, second and so on. None may be above 100, or above the one before it. |
| `rounding` | This is `up`, `down` or `nearest`, which takes a half up. |

A `cap` of 0 is refused, on a group or a grade. For no cap, leave it out.

The session's file has a `grade`, the number of `deals`, and `pairs`. Each pair has a `name` of its
own, a `score`, and the `experience` of its two players. It may also have a `section` and a
`direction`. Either every pair has a section or none does. Within a section, either no pair has a
direction, or every pair has one and both directions are used.

In both files, `null` means that something is left out. Scores and points per table may have four
decimal places, and other points and percentages may have two. A number with more is refused, and so
is an unknown key.

A higher `score` is better, and scores are compared as they're given. **Put every section and
direction on one scale, such as percentages,** or the overall awards will
[go to the wrong pairs](#overall-awards-need-one-scale).

**Spell each name the same way every time.** Two names are *alike* if they differ only in capitals,
in white space anywhere, or in whether an accented letter is one character or two. A session is
refused if two sections' names are alike, or if two pairs' names are alike or the same, even in
different sections. The message quotes both spellings. Names are never merged or rewritten.

**Any other difference still makes another pair or section,** such as swapped partners, a dropped
accent or a zero-width space. A pair that's entered as both `Chen & Diaz` and `Diaz & Chen`, or as
both `Khan & López` and `Khan & Lopez`, is paid twice. Capitals follow Unicode's general rules, so
`ß` is like `SS` and `ss`, but Turkish `ı` isn't like `I`. Groups' and grades' names are compared
exactly.

## Call the library

`award_session` does all the work, and uses no files. Its answer has every step as data, and
`report.text`, from `club/bridge_awards/report`, puts that in words. To use them in your own
project, run `stet add DIR club/bridge_awards` there, where DIR is this folder and `club` is any
scope you like.

```stet
import json
import club/bridge_awards { Club, Session }

pub fn print_awards(club_json: [u8], session_json: [u8]) {
  club = json.decode_strict<Club>(club_json)
  session = json.decode_strict<Session>(session_json)
  results = bridge_awards.award_session(club, session) catch refusal {
    Console.print("{refusal}")  // Such as: the pair "Chen & Diaz" is listed more than once
    return
  }

  for award in results.awards { Console.print("{award.pair.name}: {award.points}") }
}
```

`award_session` fails with a `Refusal`, or with `TooLarge` for a full award that's too large. Either
one prints in the command's own words, which tell the director what to mend. Both are data too, so
you can match a reason such as `Refusal(:alike_pairs(one, another))`.

Any other mistake, such as tables that are out of order, makes `json.decode_strict` fail, with a
`path` and a `reason`. A program that builds such a value itself crashes at that line, so check a
user's values first, or read them with `json.decode_strict`.

The results have a `Contest` for each contest, and an `Award` for each pair.

- An `Award` has the pair's `points`, their source in `won_in` and `won_scope`, and a `Placing` for
  each contest that the pair was in.
- Each `Contest` and `Placing` has a `group` and a `scope`, which is `:overall` or
  `:field(FieldId { section, direction })`. `report.title` writes the two as the report does.
  Despite its name, a contest's `field` holds its sorted scores, and so does the type `Field`.
- A contest that gives awards has a `Purse`, with the rate and the tables that gave its full award,
  and a `minimum_award` if one applies. Its `half_tables` is the number of pairs at those tables.
- A placing in such a contest has a `Prize`, whose `uncapped` is the amount before the caps. If the
  share was raised to the minimum, `raised_from` has what it was before.

## What's proved and what's only tested

The following are proved of the data that `award_session` returns, for every club and session. The
claims are on that function and in promises.stet, and they take it on trust that Stet's own
libraries work as described.

- Every pair is listed once. It's ranked once in each group that it qualifies for, in its own field
  and any overall, and nowhere else. Its place in a contest is one more than the number of pairs
  there that scored better.
- Its award in each contest is what [steps 1 to 3](#how-an-award-is-reached) give. It's never above
  the grade's cap, or the cap of the group that pays it, and no cap cuts it to 0.00.
- The working is right too. That covers the grade, the deals and their percentage, each contest's
  rate, tables, full award, places and minimum award, and each pair's percentage and its share, both
  before the minimum and before the caps.
- Each field's contests are listed once, from the top group down, and then any overall ones. The
  order of the fields themselves is only tested.
- A pair receives the largest of its awards. The source that's named is the highest group that paid
  that much, with its field before overall. None is named for 0.00.
- No score in another field changes a pair's place or award in its own.
- Pairs that tie in a contest receive identical awards there, in whole hundredths. One of them may
  still win more in another contest.
- Rounding moves a share by less than a hundredth, and only as the club chose (src/points.stet).
- A contest pays nothing to a pair that neither has nor shares a paid place.
- Where a minimum award applies, a pair that has or shares a paid place wins at least that much
  there, or the group's cap if that's lower. No pair wins less, in any contest or in the end, than
  it would without the minimum. If the grade has none, no share is raised.
- A contest below the minimum size gives nothing, and its pairs are still ranked in their others.
- Take two pairs in one field. If the first scored at least as well, and is in the same group or a
  less experienced one, it receives at least as much. Less experience never puts a pair in a higher
  group.
- A session is refused exactly when it has an unknown grade, a repeated pair's name, two alike
  pairs' or sections' names, sections or directions that break the rules above (src/checks.stet), or
  a contest that gives awards and whose full award is more than about 9.2 billion points. The reason
  given is true. The proof takes two spellings as alike if they have the same key (src/names.stet).
  That the key ignores just capitals, white space and how an accent is typed is only tested.
- `award_session` always ends, and never crashes, given enough memory.

**That the printed report shows those awards, and shows every pair, is only tested.** Just this much
is proved of the report and the command:

- `report.text` never crashes, given enough memory, even on results that a caller has built.
- Sorting the pairs for the report loses none, and puts each field's pairs from the highest score
  down, with ties in the order given. That the report goes field by field, and prints the pairs as
  they were sorted, is only tested.
- The report holds no ASCII control character but line breaks. That a name can't add a line break,
  or a Unicode control, is only tested.
- If the command is asked for a report and exits with 0, it has printed exactly `report.text` of the
  library's answer for the club and session that it read.

The other rules for the two files, such as the order of the club's tables, are checked as each value
is read or built.

Reading the files, the report's words and figures, the error messages, which of several mistakes is
reported, and the other exit codes are only tested. Besides fixed examples, the tests make up clubs
of up to six groups and four grades, with sessions of every size up to 120, both as one field and
divided into sections and directions. On those they compare all of the library's answer with a slow
model, and the whole report with another, and they put such clubs through the command as JSON. The
report is also compared on fields of up to 2,001 pairs.

Three scripts try the program from outside. They run the first example above, run the command on
100,000 pairs in one field and in 4,000 sections, and call the library's sample from a new project.
