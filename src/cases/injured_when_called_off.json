{
  "policy": {"team_size": 1, "guarantee_percent": 50},
  "children": [{"name": "Ana"}, {"name": "Ben"}],
  "matches": [
    {
      "date": "2027-03-06",
      "periods": [{"start": "10:00", "minutes": 10}],
      "starters": ["Ana"],
      "keeper": "Ana"
    }
  ],
  "next": {"date": "2027-03-06", "periods": [{"start": "12:00", "minutes": 10}]},
  "later": [
    {
      "date": "2027-03-06",
      "periods": [{"start": "09:00", "minutes": 10}],
      "ended_at": "09:00",
      "injuries": [{"child": "Ben", "until": "10:05"}]
    }
  ]
}
