# Notes

## Open questions about the spec

- **Can two pairs with the same score end with different awards?** The spec says that tied pairs
  receive identical awards, and also that a pair receives its largest. The two disagree when an
  expert pair ties with a novice pair that also wins the novices' group. Here a tie is within a
  group: both get the same there, and the novices may still take more from their own.
- **Does a cap limit each pair's award, or first place before the others are worked out from it?**
  Here it's each pair's award, after ties are shared, which is the order that the spec gives. So in
  a large field, several of the top places may all receive the cap.
- **Does a group's cap limit its pairs, or only what that group pays?** Here it's only what the
  group pays. With the example's tables, the winners of a championship of 12 pairs, all from group
  C, take 1.50 from group A, though C is capped at 0.50. The alternative is to hold each pair to
  the cap of its own group, wherever it wins.
- **Which player decides a pair's group?** Here it's the more experienced one. Some clubs average.
- **What is a group's size?** Here it's every pair that competes in it, including those from lower
  groups. That count is held against the minimum, and gives the group's tables. So a group with no
  pairs of its own still gives awards.
- **Which rounding is prescribed?** The spec doesn't say, so the club's tables must.
- **Are North-South and East-West ranked apart?** Here a session is one field. For two winners, give
  each direction as a session of its own, whose tables are then half of that direction's pairs.
- **When are two entries the same pair?** Here it's only if their names are written exactly alike.
  A pair that's entered again with a space at the end, other capitals or an accent that's encoded
  differently is ranked and paid twice. The alternative is to refuse such names too.
- **Should tables that pay less for more be refused?** Here a longer session may have a lower
  percentage, and a larger field fewer places, so a slip such as 10 for 100 is accepted.

## Rules that must always hold

1. Every pair is listed once. It's ranked in its own group and every group above it, and never in
   one that it's too experienced for.
2. A pair receives its largest award from any one group, and nothing more.
3. Pairs that tie in a group receive identical awards there, in whole hundredths of a point.
4. A group below the minimum size gives no awards, and its pairs still compete in higher groups.
5. An award is what the club's tables say, rounded just once, and is never above the grade's cap
   or that of the group that paid it.
6. A pair never receives less than one that scored no better and is at least as experienced.
7. The working that's listed for an award is the working that gave it.
8. A session that can be read is refused only for an unknown grade, a repeated name, or a full award
   that's too large to hold.

## Other rules

- Scores tie only if they're exactly equal. There's no tie-break.
- The number of deals is the session's, so a pair that sat out a round is paid like the rest.
- A share that rounds to 0.00 gives nothing. There's no minimum award.
- If a row pays more places than the group has pairs, the spare places go to nobody.
- If several groups pay a pair its largest award, the highest of them is named as the source.
- A pair that takes its award from one group keeps its place in the others, so nobody moves up.
- Names of pairs, groups and grades can't be blank, and are compared exactly as they're written.
- A score, an amount of points or a percentage may be in quotes, but a count may not. A `cap` or an
  `under` that's `null` is the same as one that's left out.
- A session with no pairs is valid, and has no awards.
- The library returns pairs in the order that they were given. The report lists them from the
  highest score down, with ties in the order given, and shows a control character as U+FFFD.
