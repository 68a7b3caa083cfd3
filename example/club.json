{
  "groups": [
    {"name": "A"},
    {"name": "B", "under": 500},
    {"name": "C", "under": 100, "cap": 0.50}
  ],
  "minimum_pairs": 3,
  "grades": [
    {"name": "club", "points_per_table": 0.10, "cap": 1.50},
    {"name": "championship", "points_per_table": 0.25, "cap": 4.00}
  ],
  "deals": [
    {"from_deals": 12, "percent": 60},
    {"from_deals": 18, "percent": 80},
    {"from_deals": 24, "percent": 100}
  ],
  "places": [
    {"from_pairs": 3, "percents": [100]},
    {"from_pairs": 4, "percents": [100, 70]},
    {"from_pairs": 7, "percents": [100, 70, 50]},
    {"from_pairs": 9, "percents": [100, 70, 50, 35]},
    {"from_pairs": 12, "percents": [100, 70, 50, 35, 20]}
  ],
  "rounding": "nearest"
}
