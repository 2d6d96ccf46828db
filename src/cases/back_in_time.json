{
  "policy": {"team_size": 2, "guarantee_percent": 50},
  "children": [{"name": "Ana"}, {"name": "Ben"}, {"name": "Cy"}, {"name": "Di"}],
  "matches": [
    {
      "date": "2027-03-06",
      "periods": [
        {"start": "09:00", "minutes": 20, "breaks": [10]},
        {"start": "09:25", "minutes": 20, "breaks": [10]}
      ],
      "injuries": [
        {"child": "Ben", "from": "09:35", "until": "24:00"},
        {"child": "Di", "until": "15:00"}
      ],
      "arrivals": [{"child": "Cy", "at": "11:00"}],
      "starters": ["Ana", "Ben"],
      "keeper": "Ana"
    },
    {
      "date": "2027-03-06",
      "periods": [
        {"start": "11:00", "minutes": 20, "breaks": [10]},
        {"start": "11:25", "minutes": 20, "breaks": [10]}
      ],
      "absences": [{"child": "Di"}],
      "starters": ["Cy", "Ben"],
      "keeper": "Cy"
    }
  ],
  "next": {
    "date": "2027-03-06",
    "periods": [
      {"start": "13:00", "minutes": 20, "breaks": [10]},
      {"start": "13:25", "minutes": 20, "breaks": [10]}
    ]
  }
}
