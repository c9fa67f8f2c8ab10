{"lots": [
  {"id": "Show home", "block": "A", "house": "Cottage", "outline": [[20, 0], [32, 0], [32, 28], [20, 28]]}
]}
