{
  "policy": {"team_size": 2, "guarantee_percent": 50},
  "children": [{"name": "Ana"}, {"name": "Ben"}, {"name": "Cy"}],
  "matches": [
    {
      "date": "2027-03-06",
      "periods": [
        {"start": "09:00", "minutes": 20, "breaks": [10]},
        {"start": "09:25", "minutes": 20, "breaks": [10]}
      ],
      "arrivals": [{"child": "Ben", "at": "09:02"}],
      "injuries": [
        {"child": "Ben", "from": "09:05", "until": "09:25"},
        {"child": "Ben", "from": "09:40"}
      ],
      "starters": ["Ana", "Ben"],
      "keeper": "Ana",
      "substitutions": [
        {"at": "09:05", "off": ["Ben"], "on": ["Cy"]},
        {"at": "09:22", "off": ["Cy"], "on": ["Ben"]}
      ]
    }
  ]
}
