{
  "policy": {
    "team_size": 2,
    "guarantee_percent": 60,
    "goal_credit_percent": 50,
    "goal_limit": 20,
    "keeper_per_period": true
  },
  "children": [{"name": "Ana"}, {"name": "Ben"}, {"name": "Cy"}],
  "matches": [
    {
      "date": "2027-02-27",
      "periods": [{"start": "09:00", "minutes": 40}],
      "starters": ["Ben", "Ana"],
      "keeper": "Ben",
      "substitutions": [{"at": "09:15", "off": ["Ana"], "on": ["Cy"]}]
    }
  ],
  "next": {
    "date": "2027-03-06",
    "periods": [
      {"start": "10:00", "minutes": 20, "breaks": [12]},
      {"start": "10:30", "minutes": 15, "breaks": [8]}
    ],
    "stoppages": [{"from": "10:10", "until": "10:15"}],
    "running_clock": true
  }
}
