# Reviews

## 2027-01-08, at b12be07

**No bug found.**

### What was tried

- 3,000 random clubs and sessions through the built command, against a new model in exact
  fractions. All 2,686 reports matched byte for byte, and both refused the other 314. They mixed
  ties, negative scores, experience on a group's limit, sections, directions, overall awards, each
  rounding, minimums above and below caps, and rates, caps and percentages of 0.
- Over 100 odd files: exponents, quoted and huge numbers, extra decimal places, repeated, missing
  and misspelled keys, broken tables, control characters in names, other encodings, and files that
  were cut short, doubled or swapped. Each was read correctly or refused with exit code 1.
- Wrong command lines, a folder, pipes as files and a full disk. The exit codes are README.md's.
- 100,000 pairs: all different, all tied, in 4,000 sections, and in a section each. Each took under
  a second. All tied, with 40,000 paid places, took under 3 s.
- The library from a new project: README.md's sample, a club and a session written as JSON and read
  back, and `report.text` on results that the caller had changed.

### For the owner to decide

These follow README.md and NOTES.md, so they aren't bugs, but each could hurt a user. All use the
example club, and the example session unless another is given.

1. **A cap cuts the promised minimum,** which is the open question in NOTES.md. Take a minimum of
   0.60, and four group B pairs that finish ahead of three group C pairs. C's winner receives 0.50,
   in a report that says `Minimum award: 0.60`. A minimum above the grade's own cap, which nobody
   can ever receive, is accepted too: 25 typed for 0.25 pays all four placed pairs 1.50. Should the
   cap give way, or such a club be refused?
2. **A stray space changes the awards, with no warning.** Put every pair in section `"Red"`, but
   Chen in `"Red "`. Chen has the best score and receives 0.00, not 0.35. Or enter Chen again as
   `"Chen & Diaz "`: both entries receive 0.34, Adams and Gupta fall from 0.21 to 0.10, and Ito from
   0.14 to 0.00. You chose exact names, and README.md warns of it. Should two names that differ
   only by spaces or capitals be refused?
3. **A minimum is shown where nobody can win it.** With a minimum of 0.25 and `"percents": []` for
   four pairs, group B has `Places pay: nothing` and then `Minimum award: 0.25`.

Three rules that you've already settled work as NOTES.md says, though a club may be surprised:

- With Evans's score changed to Ito's 52.08, Evans receives 0.00, and Ito 0.14 from group B.
- In a championship, Ito on 70 receives 0.88 from group A, though Ito's own group is capped at 0.50.
- 10 typed for 100 in the last band of `deals` is accepted, and Chen receives 0.04, not 0.35.
