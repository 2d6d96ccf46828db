{
  "policy": {"team_size": 1, "guarantee_percent": 50},
  "children": [{"name": "Ana"}, {"name": "Ben"}],
  "matches": [
    {
      "date": "2027-03-06",
      "periods": [{"start": "10:00", "minutes": 20}],
      "running_clock": true,
      "stoppages": [{"from": "10:00", "until": "10:20"}],
      "starters": ["Ana"],
      "keeper": "Ana"
    },
    {
      "date": "2027-03-06",
      "periods": [{"start": "10:19", "minutes": 10}],
      "starters": ["Ben"],
      "keeper": "Ben"
    }
  ]
}
