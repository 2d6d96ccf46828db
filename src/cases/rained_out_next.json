{
  "policy": {"team_size": 1, "guarantee_percent": 50},
  "children": [{"name": "Ana"}, {"name": "Ben"}],
  "next": {
    "date": "2027-03-06",
    "periods": [{"start": "10:00", "minutes": 20}],
    "running_clock": true,
    "stoppages": [{"from": "10:00", "until": "10:20"}]
  },
  "later": [{"date": "2027-03-06", "periods": [{"start": "10:10", "minutes": 10}]}]
}
