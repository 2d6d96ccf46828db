{
  "policy": {"team_size": 2, "guarantee_percent": 50},
  "children": [{"name": "Ana"}, {"name": "Ben", "daily_limit": 40}, {"name": "Cy"}],
  "matches": [
    {
      "date": "2027-03-06",
      "periods": [
        {"start": "09:00", "minutes": 20, "breaks": [10]},
        {"start": "09:25", "minutes": 20, "breaks": [10]}
      ],
      "injuries": [{"child": "Ben", "from": "09:05"}],
      "starters": ["Ana", "Ben"],
      "keeper": "Ana",
      "substitutions": [
        {"at": "09:05", "off": ["Ben"], "on": ["Cy"]},
        {"at": "09:10", "off": ["Cy"], "on": ["Ben"]}
      ]
    }
  ],
  "next": {
    "date": "2027-03-06",
    "periods": [
      {"start": "11:00", "minutes": 20, "breaks": [10]},
      {"start": "11:25", "minutes": 20, "breaks": [10]}
    ]
  }
}
