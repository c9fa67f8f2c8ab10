{
  "rules": {
    "min_area": 280,
    "min_frontage": 10,
    "setbacks": {"front": 5, "side": 1.2, "rear": 6, "street_side": 4, "drainage": 1}
  },
  "houses": [
    {"name": "Cottage", "width": 7.5, "depth": 10, "share": 70},
    {"name": "Villa", "width": 14, "depth": 14, "share": 30, "cap": 2}
  ],
  "blocks": [
    {"name": "A", "outline": [[0, 0], [56, 0], [56, 28], [0, 28]], "not_street": [1, 2]}
  ],
  "drainage": [
    {"line": [[56, -5], [56, 35]], "width": 3}
  ]
}
