{
  "policy": {"team_size": 1, "guarantee_percent": 50},
  "children": [{"name": "Ana"}, {"name": "Ben"}],
  "next": {
    "date": "2027-03-06",
    "periods": [{"start": "10:00", "minutes": 20}],
    "ended_at": "10:00"
  },
  "later": [
    {
      "date": "2027-03-06",
      "periods": [{"start": "10:10", "minutes": 20, "breaks": [10]}],
      "arrivals": [{"child": "Ben", "at": "10:20"}]
    }
  ]
}
