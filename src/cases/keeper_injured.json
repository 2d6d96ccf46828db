{
  "policy": {"team_size": 2, "guarantee_percent": 50, "keeper_per_period": true, "goal_limit": 10},
  "children": [{"name": "Ana"}, {"name": "Ben"}],
  "next": {
    "date": "2027-03-06",
    "periods": [{"start": "10:00", "minutes": 20, "breaks": [10]}],
    "arrivals": [{"child": "Ben", "at": "10:02"}],
    "injuries": [{"child": "Ana", "from": "10:05", "until": "10:08"}]
  }
}
