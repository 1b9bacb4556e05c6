{
  "time_zone": "Europe/London",
  "squares": ["SK12", "SK13", "SK22", "SK23"],
  "days_apart": 7,
  "seasons": {
    "early": { "first": "2027-04-01", "last": "2027-04-30" },
    "late": { "first": "2027-05-01", "last": "2027-05-31" }
  },
  "windows": {
    "dawn": { "from": "sunrise-30", "to": "sunrise+180" },
    "dusk": { "from": "sunset-60", "to": "sunset+60" }
  },
  "targets": [
    { "name": "early dawn", "seasons": ["early"], "windows": ["dawn"], "minutes": 120 },
    { "name": "late dawn", "seasons": ["late"], "windows": ["dawn"], "minutes": 120 },
    {
      "name": "dusk",
      "seasons": ["early", "late"],
      "windows": ["dusk"],
      "minutes": 45,
      "shortest_visit": 45
    }
  ]
}
