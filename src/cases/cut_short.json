{
  "policy": {"team_size": 2, "guarantee_percent": 50},
  "children": [
    {"name": "Ana"},
    {"name": "Ben"},
    {"name": "Cy"},
    {"name": "Di", "joined": "2027-03-06"}
  ],
  "matches": [
    {
      "date": "2027-03-06",
      "periods": [{"start": "10:00", "minutes": 20}],
      "starters": ["Cy", "Ana"],
      "keeper": "Cy"
    },
    {
      "date": "2027-02-27",
      "periods": [
        {"start": "10:00", "minutes": 20, "breaks": [10]},
        {"start": "10:25", "minutes": 20, "breaks": [10]}
      ],
      "running_clock": true,
      "stoppages": [{"from": "10:05", "until": "10:08"}],
      "ended_at": "10:33",
      "starters": ["Ana", "Ben"],
      "keeper": "Ana"
    }
  ]
}
