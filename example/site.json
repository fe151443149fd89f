{
  "meters": [
    {"name": "campus", "kind": "feeder"},
    {"name": "hall", "kind": "building", "parent": "campus"},
    {"name": "lab", "kind": "building", "parent": "campus"},
    {"name": "lab-roof", "kind": "solar", "parent": "lab"},
    {"name": "battery", "kind": "battery", "parent": "campus"}
  ]
}
