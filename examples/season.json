{
  "policy": {
    "team_size": 4,
    "guarantee_percent": 50,
    "goal_credit_percent": 50,
    "goal_limit": 20,
    "daily_limit": 60
  },
  "children": [
    {"name": "Ana"}, {"name": "Ben"}, {"name": "Cy"},
    {"name": "Di"}, {"name": "Eli"}, {"name": "Flo"}
  ],
  "matches": [
    {
      "date": "2027-03-06",
      "periods": [{"start": "10:00", "minutes": 20}, {"start": "10:40", "minutes": 20}],
      "stoppages": [{"from": "10:12", "until": "10:27"}],
      "arrivals": [{"child": "Flo", "at": "10:30"}],
      "injuries": [{"child": "Cy", "from": "10:45"}],
      "starters": ["Ana", "Ben", "Cy", "Di"],
      "keeper": "Ben",
      "substitutions": [
        {"at": "10:40", "keeper": "Di"},
        {"at": "10:45", "off": ["Cy"], "on": ["Flo"]},
        {"at": "10:55", "off": ["Ben"], "on": ["Eli"]}
      ]
    }
  ],
  "next": {
    "date": "2027-03-06",
    "periods": [
      {"start": "13:00", "minutes": 20, "breaks": [10]},
      {"start": "13:25", "minutes": 20, "breaks": [10]}
    ],
    "arrivals": [{"child": "Cy", "at": "13:15"}]
  }
}
