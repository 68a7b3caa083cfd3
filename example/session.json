{
  "grade": "club",
  "deals": 24,
  "pairs": [
    {"name": "Adams & Baker", "score": 58.33, "experience": [1250.40, 830]},
    {"name": "Chen & Diaz", "score": 62.50, "experience": [410.15, 95]},
    {"name": "Evans & Fofana", "score": 41.67, "experience": [2200, 40.50]},
    {"name": "Gupta & Haas", "score": 58.33, "experience": [640, 512.08]},
    {"name": "Ito & Jones", "score": 52.08, "experience": [12.30, 0]},
    {"name": "Khan & López", "score": 45.83, "experience": [150, 220.75]},
    {"name": "Meyer & Novak", "score": 31.26, "experience": [64, 99.99]}
  ]
}
