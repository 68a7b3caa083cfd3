# Notes

## Open questions about the spec

- **Should names be alike by a language's own capitals, or across an invisible character?** For now
  capitals and white space are as Unicode defines them for every language. So `Weiß` is like
  `WEISS`, and therefore like `Weiss`, and the ligature `ﬁ` is like `fi`. But Turkish `Yılmaz` isn't
  like `YILMAZ`, and a zero-width space isn't white space, so it makes another name.

## Rules that must always hold

A *field* is a section without directions, or one direction of a section. A *ranking* is one group,
in one field or overall.

1. Every pair is listed once. It's ranked only in its own field, and overall if the grade has an
   overall rate. In each, it's ranked in its own group and every group above it, and never in one
   that it's too experienced for.
2. A pair receives its largest award from any one ranking, and never a sum.
3. Pairs that tie in a ranking receive identical awards there, in whole hundredths of a point.
4. A ranking below the minimum size gives no awards, and its pairs still compete in their others.
5. An award is what the club's tables say, rounded just once, and is never above the grade's cap
   or that of the group that paid it, even if the minimum award is above the group's.
6. A pair never receives less than one in the same field that scored no better and is at least as
   experienced.
7. The working that's listed for an award is the working that gave it.
8. A session that can be read is refused only for an unknown grade, a repeated name, a section on
   only some pairs, alike pairs' names, alike sections' names, a direction on only some of a
   section's pairs, a section whose pairs all have the same direction, or a full award that's too
   large to hold, in a field or overall. The reason given is true.
9. No score in another field changes what a pair wins in its own.
10. The minimum award never lowers an award, and never gives points for an unpaid place.
11. A grade whose minimum award is left out, `null` or 0 has none, and its report shows no sign of
    one.
12. No awards are given for a session in which two pairs' names are alike, or two sections' names
    are. Names are *alike* if they differ only in capitals, in white space anywhere, or in whether
    an accented letter is one character or two. They're never merged or rewritten.
13. A grade's minimum award is never above its own cap. A club with such a grade is refused, even
    if the session is of another grade.
14. No cap takes the whole of an award. A club with a cap of 0, on any grade or group, is refused.
15. A calling program gets every refusal of a session both as data and in the command's own words.

## Other rules

- A field's minimum size and places go by the group's pairs in that field. Its tables are half of
  the group's pairs in the whole section, so both directions play for the same full award.
- A grade with an overall rate ranks the whole session at that rate, even if it has only one field.
- A tie is within one ranking. Two pairs with the same score may end with different awards, if one
  of them wins more in another ranking.
- Caps apply to each pair's award, after ties are shared and any minimum award is applied, so
  several places may all receive the cap.
- A group's cap limits only what that group pays, and not what its pairs win in a higher group.
- The more experienced player decides a pair's group.
- A group's size includes the pairs from below, so one with no pairs of its own still gives awards.
- The club chooses the rounding. Its tables may pay less for more deals, or for a larger field.
- Scores tie only if they're exactly equal. There's no tie-break.
- The number of deals is the session's, so a pair that sat out a round is paid like the rest.
- A paid place's rounded share is raised to the grade's minimum award, in each field and overall,
  before the pair's largest award is chosen. Without a minimum, a share of 0.00 gives nothing.
- A place is paid if its percentage is above 0, even if its share rounds to 0.00. A tie is paid if
  any of its places is, and each of its pairs gets the whole minimum.
- The minimum award isn't scaled by tables or deals. It doesn't apply in a ranking that has too few
  pairs or deals, or whose full award is exactly 0. The report shows it in every other ranking, even
  one whose row pays no places.
- If a row pays more places than the group has pairs, the spare places go to nobody.
- If several rankings pay a pair its largest award, the source is the highest group, and within it
  the field before overall.
- A pair that takes its award from one ranking keeps its place in the others, so nobody moves up.
- Names of pairs, sections, groups and grades can't be blank. Groups' and grades' names are compared
  exactly as they're written. A pair's name may be like a section's.
- A session with several mistakes is refused for the first in rule 8's list. Alike names are quoted
  in the order that they first appear.
- A refusal's words show a control character in a name as `\xhh`, except for a tab. Its data has the
  name as it was given.
- A score, an amount of points or a percentage may be in quotes, but a count may not. A `cap`,
  `under`, `section`, `direction`, `overall_points_per_table` or `minimum_award` that's `null` is
  the same as one that's left out.
- A session with no pairs is valid. It has one empty field, and no awards.
- The library returns pairs in the order that they were given. The report lists them field by field,
  with sections in order of first appearance and NS before EW. Within a field they go from the
  highest score down, with ties in the order given. It shows a control character as U+FFFD.
