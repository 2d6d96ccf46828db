{
  "policy": {"team_size": 4, "guarantee_percent": 50, "daily_limit": 60, "keeper_per_period": true},
  "children": [
    {"name": "Ana"}, {"name": "Ben"}, {"name": "Cy"},
    {"name": "Di"}, {"name": "Eli"}, {"name": "Flo"}
  ],
  "matches": [
    {
      "date": "2027-02-27",
      "periods": [{"start": "10:00", "minutes": 20}, {"start": "10:25", "minutes": 20}],
      "arrivals": [{"child": "Flo", "at": "10:15"}],
      "starters": ["Ana", "Ben", "Cy", "Di"],
      "keeper": "Ben",
      "substitutions": [
        {"at": "10:25", "off": ["Cy"], "on": ["Flo"], "keeper": "Di"},
        {"at": "10:40", "off": ["Ben"], "on": ["Eli"]}
      ]
    },
    {
      "date": "2027-03-06",
      "periods": [
        {"start": "09:00", "minutes": 20, "breaks": [10]},
        {"start": "09:25", "minutes": 20, "breaks": [10]}
      ],
      "injuries": [{"child": "Cy", "from": "09:30"}],
      "starters": ["Eli", "Ana", "Cy", "Flo"],
      "keeper": "Cy",
      "substitutions": [
        {"at": "09:10", "off": ["Ana", "Flo"], "on": ["Ben", "Di"]},
        {"at": "09:25", "keeper": "Eli"},
        {"at": "09:30", "off": ["Cy"], "on": ["Ana"]},
        {"at": "09:35", "off": ["Di"], "on": ["Flo"]}
      ]
    }
  ],
  "next": {
    "date": "2027-03-06",
    "periods": [
      {"start": "11:00", "minutes": 20, "breaks": [10]},
      {"start": "11:25", "minutes": 20, "breaks": [10]}
    ],
    "injuries": [{"child": "Cy", "until": "11:25"}]
  }
}
