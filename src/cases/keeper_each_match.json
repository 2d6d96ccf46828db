{
  "policy": {
    "team_size": 2,
    "guarantee_percent": 40,
    "goal_credit_percent": 0,
    "goal_limit": 20,
    "keeper_per_period": true
  },
  "children": [{"name": "Ana"}, {"name": "Ben"}, {"name": "Cy"}],
  "matches": [
    {
      "date": "2027-02-27",
      "periods": [{"start": "09:00", "minutes": 40}],
      "starters": ["Cy", "Ben"],
      "keeper": "Cy",
      "substitutions": [{"at": "09:15", "off": ["Ben"], "on": ["Ana"]}]
    }
  ],
  "next": {"date": "2027-03-06", "periods": [{"start": "10:00", "minutes": 15, "breaks": [10]}]},
  "later": [
    {"date": "2027-03-06", "periods": [{"start": "11:00", "minutes": 20, "breaks": [12]}]}
  ]
}
