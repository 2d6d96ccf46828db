{
  "policy": {"team_size": 2, "guarantee_percent": 50},
  "children": [{"name": "Ana"}, {"name": "Ben"}, {"name": "Cy"}],
  "matches": [
    {
      "date": "2027-03-06",
      "periods": [
        {"start": "11:00", "minutes": 20, "breaks": [10]},
        {"start": "11:25", "minutes": 20, "breaks": [10]}
      ],
      "starters": ["Ana", "Ben"],
      "keeper": "Ana"
    },
    {
      "date": "2027-03-06",
      "periods": [
        {"start": "09:00", "minutes": 20, "breaks": [10]},
        {"start": "09:25", "minutes": 20, "breaks": [10]}
      ],
      "ended_at": "09:00",
      "starters": [],
      "arrivals": [{"child": "Cy", "at": "11:01"}]
    }
  ]
}
