{
  "policy": {"team_size": 1, "guarantee_percent": 50, "keeper_per_period": true},
  "children": [{"name": "Ana"}, {"name": "Ben"}],
  "matches": [
    {
      "date": "2027-02-27",
      "periods": [{"start": "09:00", "minutes": 60}],
      "starters": ["Ben"],
      "keeper": "Ben"
    }
  ],
  "next": {
    "date": "2027-03-06",
    "periods": [
      {"start": "10:00", "minutes": 10, "breaks": [8]},
      {"start": "10:20", "minutes": 20, "breaks": [8]}
    ]
  }
}
