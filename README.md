# Bridge club ranking awards

A Stet library that turns a duplicate bridge session's results into ranking points, and a small
command that lists each pair's award and how it was reached.

    stet build
    tmp/main example/club.json example/session.json

That prints [example/report.txt](example/report.txt), which has an entry like this for each pair:

    Ito & Jones (group C, score 52.08): 0.14 from group B
      A: place 4, unpaid
      B: place 2, 70% of the full award comes to 0.14
      C: place 1, but the group gives no awards

It exits with 1 for a mistake in either file, 2 for a wrong command line or a file that can't be
read, and 3 if the output was lost.

## How an award is reached

Each group ranks its own pairs and those of every group below it, from the highest score down.

1. The group's *full award* is the grade's points per table, times the group's tables, times the
   percentage for the deals played. Two pairs make a table, and an odd pair makes half of one.
2. Each place pays a percentage of that. Tied pairs share equally all the places that they occupy,
   including any unpaid ones.
3. The share is rounded to hundredths, and held to the grade's cap and the group's. Nothing is
   rounded before this.
4. The pair receives the largest of its awards.

## The input

The club's tables, as in [example/club.json](example/club.json), whose numbers are made up:

| Field | Meaning |
|-|-|
| `groups` | From the top down, each with a `name` and an optional `cap`. All but the first have an `under`, and are for pairs whose players each hold fewer lifetime points than that. |
| `minimum_pairs` | A group gives no awards if fewer pairs than this compete in it. |
| `grades` | Each with a `name`, `points_per_table` and an optional `cap`. |
| `deals` | In rising order. A session of `from_deals` or more pays `percent`. One that's too short for the first band gives no awards. |
| `places` | In rising order, starting at or below `minimum_pairs`. A group of `from_pairs` or more pays `percents` to first, second and so on. None may be above 100, or above the one before it. |
| `rounding` | `up`, `down` or `nearest`, which takes a half up. |

The session, as in [example/session.json](example/session.json), has a `grade`, the number of
`deals`, and `pairs`. Each pair has a `name` of its own, a `score`, and the `experience` of its two
players, in lifetime points.

Scores and points per table may have four decimal places, and other points and percentages two.
A number with more is refused, and so is an unknown field.

## The library

`awards.award_session` does all the work, and uses no files. Its answer has every step as data, and
`report.text` puts that in words. From a module in src/:

```stet
import json
import ./awards
import ./club { Club }
import ./session { Session }

pub fn print_awards(club_json: [u8], session_json: [u8]) {
  club = json.decode_strict<Club>(club_json)
  session = json.decode_strict<Session>(session_json)
  for award in awards.award_session(club, session).awards {
    Console.print("{award.pair.name}: {award.points}")
  }
}
```

## What's proved and what's tested

These are proved of `award_session`, for every club and session. Most are stated in
src/promises.stet.

- Every pair is listed once, and is ranked in just the groups that it qualifies for. Its place in
  each is one more than the number of pairs there that scored better.
- Its award in each group is what steps 1 to 3 above give, and is never above either cap.
- It receives the largest of those awards.
- Pairs that tie in a group receive identical awards there, in whole hundredths.
- A group below the minimum size gives nothing, and its pairs are still ranked in higher groups.
- A pair never receives less than one that scored no better and belongs to the same group or a
  higher one.
- A session is refused only for an unknown grade, a repeated name, or a full award of more than
  about nine billion points.

The rules for the club's tables are checked at run time, as the tables are read or built. Reading
the files, the report's wording and order, and which group it names as an award's source are only
tested. The tests also compare places and awards with a separate slow model on generated sessions,
and run the built command on 100,000 pairs.
