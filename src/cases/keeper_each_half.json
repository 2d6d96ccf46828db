{
  "policy": {
    "team_size": 2,
    "guarantee_percent": 60,
    "goal_credit_percent": 50,
    "goal_limit": 20,
    "keeper_per_period": true
  },
  "children": [{"name": "Ana"}, {"name": "Ben"}, {"name": "Cy"}],
  "matches": [
    {
      "date": "2027-02-27",
      "periods": [{"start": "09:00", "minutes": 40}],
      "starters": ["Ben", "Cy"],
      "keeper": "Ben",
      "substitutions": [{"at": "09:30", "off": ["Cy"], "on": ["Ana"]}]
    }
  ],
  "next": {
    "date": "2027-03-06",
    "periods": [
      {"start": "10:00", "minutes": 15, "breaks": [8]},
      {"start": "10:25", "minutes": 10, "breaks": [8]}
    ]
  }
}
