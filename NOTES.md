# Notes

README.md says what a *group*, a *field*, a *contest* and *alike* names are.

## Rules that must always hold

1. Every pair is listed once. It's ranked only in its own field, and overall if the grade has an
   overall rate. In each, it's ranked in its own group and every group above it, and never in one
   that it's too experienced for.
2. A pair receives its largest award from any one contest, and never a sum.
3. Pairs that tie in a contest receive identical awards there, in whole hundredths of a point.
4. A contest below the minimum size gives no awards, and its pairs still compete in their others.
5. An award is what the club's tables say, rounded just once, and the working that's listed for it
   is the working that gave it.
6. An award is never above the grade's cap or that of the group that paid it. No cap takes a whole
   award, and only a group's cap can cut the minimum award. So a club is refused if any cap is 0, or
   if any grade's minimum is above its own cap, even if the session is of another grade.
7. The minimum award never lowers an award, and never gives points for an unpaid place.
8. A pair never receives less than one in the same field that scored no better and is at least as
   experienced.
9. No score in another field changes what a pair wins in its own.
10. A session that can be read is refused, with no awards, exactly when it has one of the mistakes
    below. The reason given is true, and a calling program gets it both as data and in the command's
    own words. Names are never merged or rewritten to avoid a refusal.
    - The club has no such grade.
    - A pair's name is repeated.
    - Only some pairs have a section.
    - Two pairs' names are alike.
    - Two sections' names are alike.
    - Only some of a section's pairs have a direction.
    - All of a section's pairs have the same direction.
    - A full award is too large to hold, in a field or overall.

## Other rules

### Awards

- Scores tie only if they're exactly equal. There's no tie-break.
- A group's size includes the pairs from below, so one with no pairs of its own still gives awards.
- A pair that takes its award from one contest keeps its place in the others, so nobody moves up.
- If a row pays more places than the contest has pairs, the spare places go to nobody.
- A cap applies to each pair's award, so several places may all receive it. A group's cap doesn't
  limit what its pairs win in a higher group.
- The number of deals is the session's, so a pair that sat out a round is paid like the rest.
- A grade with an overall rate ranks the whole session at that rate, even if it has only one field.

### Input and refusals

- A club's tables may pay less for more deals, or for more pairs.
- A session with no pairs is valid. It has one empty field, and no awards.
- No name can be blank. A pair's name may be like a section's.
- A score, an amount of points or a percentage may be in quotes, but a count may not.
- Only one mistake is reported. One in the club's file comes before any in the session's, and a
  session that can be read is refused for the first in rule 10's list.
- A refusal for alike names quotes the first spelling that's like an earlier one, after that earlier
  one. So of Ann, Bob, BOB and ANN, it quotes "Bob" and "BOB".
- A refusal's words show a control character in a name as `\xhh`, except for a tab. Its data has the
  name as it was given.

### Results and the report

- The library returns the pairs in the order that they were given.
- The report shows the minimum award wherever it applies, even in a contest whose row pays no
  places.
- The report shows a control character in a name as U+FFFD.
