# Reviews

## 2027-01-08, at b12be07

**No bug found.**

### What was tried

- 3,000 random clubs and sessions through the built command, against a new model in exact
  fractions. All 2,686 reports matched byte for byte, and both refused the other 314. They mixed
  ties, negative scores, experience on a group's limit, sections, directions, overall awards, each
  rounding, minimums above and below caps, and rates, caps and percentages of 0.
- Over 100 odd files: exponents, quoted and huge numbers, extra decimal places, repeated, missing
  and misspelled keys, broken tables, control characters in names, other encodings, and files that
  were cut short, doubled or swapped. Each was read correctly or refused with exit code 1.
- Wrong command lines, a folder, pipes as files and a full disk. The exit codes are README.md's.
- 100,000 pairs: all different, all tied, in 4,000 sections, and in a section each. Each took under
  a second. All tied, with 40,000 paid places, took under 3 s.
- The library from a new project: README.md's sample, a club and a session written as JSON and read
  back, and `report.text` on results that the caller had changed.

### For the owner to decide

These follow README.md and NOTES.md, so they aren't bugs, but each could hurt a user. All use the
example club, and the example session unless another is given.

1. **A cap cuts the promised minimum,** which is the open question in NOTES.md. Take a minimum of
   0.60, and four group B pairs that finish ahead of three group C pairs. C's winner receives 0.50,
   in a report that says `Minimum award: 0.60`. A minimum above the grade's own cap, which nobody
   can ever receive, is accepted too: 25 typed for 0.25 pays all four placed pairs 1.50. Should the
   cap give way, or such a club be refused?
2. **A stray space changes the awards, with no warning.** Put every pair in section `"Red"`, but
   Chen in `"Red "`. Chen has the best score and receives 0.00, not 0.35. Or enter Chen again as
   `"Chen & Diaz "`: both entries receive 0.34, Adams and Gupta fall from 0.21 to 0.10, and Ito from
   0.14 to 0.00. You chose exact names, and README.md warns of it. Should two names that differ
   only by spaces or capitals be refused?
3. **A minimum is shown where nobody can win it.** With a minimum of 0.25 and `"percents": []` for
   four pairs, group B has `Places pay: nothing` and then `Minimum award: 0.25`.

Three rules that you've already settled work as NOTES.md says, though a club may be surprised:

- With Evans's score changed to Ito's 52.08, Evans receives 0.00, and Ito 0.14 from group B.
- In a championship, Ito on 70 receives 0.88 from group A, though Ito's own group is capped at 0.50.
- 10 typed for 100 in the last band of `deals` is accepted, and Chen receives 0.04, not 0.35.

## 2027-01-08, at 1a6ab97

**No bug found.** This review looked where the one above didn't.

### What was tried

- 24,296 one-keystroke slips in a club and a session, through the release build, against a new
  reader written from README.md. The 2,867 that were accepted gave the same report as their values
  written plainly. The rest were rightly refused, with exit code 1 and no report.
- 1,500 sessions with many ties, and sections with names such as `overall`, `NS` and `Red, NS`.
  Shuffling the pairs, swapping partners and scaling the scores changed no place or award.
- Every Unicode character in a name. Only controls, direction marks, line and paragraph separators
  and 384 private-use characters are replaced. A name of only a no-break or zero-width space is
  refused.
- The highest and lowest score, the largest cap and minimum, and rates on each side of the limit on
  a full award. None crashed or wrapped.
- Large tables: 12 groups and 2,000 rows of places for 100,000 pairs, 1,000 groups, 100,000 grades
  and bands, and a row of 20,000 places in 800 fields. Each took under 3 s. A million pairs took
  under 5 s.
- A caller that corrects a score and undoes it, calls from 64 tasks, or feeds 1,000 nights' awards
  back in as experience. Five edits that break a club's tables each stopped at that line.
- `stet release` in a fresh clone, and `stet prove deps` in a caller's project. Both passed.

### For the owner to decide

None of these breaks a written rule, but each could hurt a user. All use the example club, and the
example session unless another is given. The three questions above are still open.

1. **Overall awards compare scores from different sections as they are, and README.md doesn't warn
   of it.** Raw matchpoints grow with a section's size, so the smaller section loses. Take an overall
   rate of 0.20, 24 deals, and every player on 600 points. Red scores 36, 30, 24, 21, 18 and 15 out
   of 48, and Blue 53, 51, 50, 49, 48, 48, 47, 46, 45 and 43 out of 96. Red's winner, on 75%, receives
   0.30, and Blue's, on 55%, 1.50. Entered as percentages, they receive 1.50 and 0.80. Should
   README.md tell directors to put all scores on one scale?
2. **A cap of 0 pays nobody, though a minimum of 0 means that there's none.** With `"cap": 0` on the
   club grade, every pair receives 0.00. The working does say `capped at 0.00`. Should it be refused?
3. **Two entries can look exactly alike.** This adds to question 2 above. Enter Khan & López again,
   with the accent as a character of its own (`"Khan & Lo\u0301pez"`). The name is listed twice, the
   extra pair adds half a table, and Chen receives 0.40, not 0.35. `"Diaz & Chen"` is another pair
   too, and both it and Chen & Diaz receive 0.34.
4. **README.md's library sample doesn't say why a session was refused.** Called from a plain `main`,
   with Adams renamed `"Chen & Diaz"`, it prints `error: Refusal` and a trace, without the reason or
   the name. The compiler warns of this, and a caller can catch the refusal and word it. Should the
   library offer the command's messages?

Two more settled rules work as NOTES.md says, though a club may be surprised:

- One result rounded in two ways is no longer a tie. With Adams on 58.3333 and Gupta on
  58.33, they receive 0.25 and 0.18, not 0.21 each.
- With a minimum of 0.25, a session whose scores are all still 0 is one tie, and pays everyone 0.25.
