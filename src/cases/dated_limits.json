{
  "policy": {"team_size": 2, "guarantee_percent": 50, "daily_limit": 35},
  "children": [
    {"name": "Ana"},
    {"name": "Ben", "daily_limit": 10, "limit_from": "2027-02-20", "limit_until": "2027-02-20"},
    {"name": "Cy", "daily_limit": 10, "limit_from": "2027-02-27"}
  ],
  "matches": [
    {
      "date": "2027-02-13",
      "periods": [
        {"start": "09:00", "minutes": 20, "breaks": [10]},
        {"start": "09:25", "minutes": 20, "breaks": [10]}
      ],
      "starters": ["Ana", "Ben"],
      "keeper": "Ana"
    },
    {
      "date": "2027-02-20",
      "periods": [
        {"start": "09:00", "minutes": 20, "breaks": [10]},
        {"start": "09:25", "minutes": 20, "breaks": [10]}
      ],
      "starters": ["Ana", "Ben"],
      "keeper": "Ana"
    },
    {
      "date": "2027-02-27",
      "periods": [
        {"start": "09:00", "minutes": 20, "breaks": [10]},
        {"start": "09:25", "minutes": 20, "breaks": [10]}
      ],
      "starters": ["Ana", "Ben"],
      "keeper": "Ana"
    }
  ]
}
