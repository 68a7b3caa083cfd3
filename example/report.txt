Grade: club
Deals: 24

Group A: 7 pairs
  Full award: 0.1 a table x 3.5 tables x 100% for the deals = 0.35
  Places pay: 100%, 70%, 50%
  Awards are rounded to the nearest hundredth, and capped at 1.50

Group B: 4 pairs
  Full award: 0.1 a table x 2 tables x 100% for the deals = 0.2
  Places pay: 100%, 70%
  Awards are rounded to the nearest hundredth, and capped at 1.50

Group C: 2 pairs
  No awards: the group is below the minimum size

Chen & Diaz (group B, score 62.5): 0.35 from group A
  A: place 1, 100% of the full award comes to 0.35
  B: place 1, 100% of the full award comes to 0.20

Adams & Baker (group A, score 58.33): 0.21 from group A
  A: tied for places 2-3, 120% of the full award shared by 2 comes to 0.21

Gupta & Haas (group A, score 58.33): 0.21 from group A
  A: tied for places 2-3, 120% of the full award shared by 2 comes to 0.21

Ito & Jones (group C, score 52.08): 0.14 from group B
  A: place 4, unpaid
  B: place 2, 70% of the full award comes to 0.14
  C: place 1, but the group gives no awards

Khan & López (group B, score 45.83): 0.00
  A: place 5, unpaid
  B: place 3, unpaid

Evans & Fofana (group A, score 41.67): 0.00
  A: place 6, unpaid

Meyer & Novak (group C, score 31.26): 0.00
  A: place 7, unpaid
  B: place 4, unpaid
  C: place 2, but the group gives no awards
