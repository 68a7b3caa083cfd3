{
  "grade": "club",
  "deals": 24,
  "pairs": [
    {"name": "Adams & Baker", "direction": "NS", "score": 58.33, "experience": [1250.40, 830]},
    {"name": "Chen & Diaz", "direction": "NS", "score": 62.50, "experience": [410.15, 95]},
    {"name": "Evans & Fofana", "direction": "EW", "score": 41.67, "experience": [2200, 40.50]},
    {"name": "Gupta & Haas", "direction": "EW", "score": 58.33, "experience": [640, 512.08]},
    {"name": "Ito & Jones", "direction": "NS", "score": 52.08, "experience": [12.30, 0]},
    {"name": "Khan & López", "direction": "NS", "score": 45.83, "experience": [150, 220.75]},
    {"name": "Meyer & Novak", "direction": "EW", "score": 31.26, "experience": [64, 99.99]}
  ]
}
