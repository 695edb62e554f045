{
  "copies_per_hour": {
    "gloss-170": 3000,
    "matte-250": 1800,
    "card-350": 600
  },
  "changeover_minutes": 15,
  "margin_minutes": 30,
  "max_batch_minutes": 120,
  "max_artwork_bytes": 50000000
}
