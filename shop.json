{
  "copies_per_hour": {
    "gloss-170": 3000,
    "matte-250": 1800,
    "card-350": 600
  },
  "changeover_minutes": 15,
  "margin_minutes": 30,
  "max_batch_minutes": 120,
  "max_artwork_bytes": 50000000,
  "opening_hours": {
    "mon": ["09:00-17:00"],
    "tue": ["09:00-17:00"],
    "wed": ["09:00-17:00"],
    "thu": ["09:00-17:00"],
    "fri": ["09:00-17:00"]
  }
}
