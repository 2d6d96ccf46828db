{
  "policy": {
    "team_size": 2,
    "guarantee_percent": 50,
    "goal_credit_percent": 50,
    "keeper_per_period": true
  },
  "children": [{"name": "Ana"}, {"name": "Ben"}, {"name": "Cy"}],
  "matches": [
    {
      "date": "2027-02-27",
      "periods": [{"start": "09:00", "minutes": 20, "breaks": [10]}],
      "starters": ["Ana", "Ben"],
      "keeper": "Ana",
      "substitutions": [{"at": "09:10", "off": ["Ana"], "on": ["Cy"], "keeper": "Ben"}]
    }
  ]
}
