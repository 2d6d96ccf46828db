{
  "policy": {"team_size": 1, "guarantee_percent": 50},
  "children": [
    {"name": "Ana", "daily_limit": 10, "limit_from": "2027-03-06"},
    {"name": "Ben", "daily_limit": 5, "limit_until": "2027-03-05"}
  ],
  "matches": [
    {
      "date": "2027-02-27",
      "periods": [
        {"start": "09:00", "minutes": 20, "breaks": [10]},
        {"start": "09:25", "minutes": 20, "breaks": [10]}
      ],
      "starters": ["Ben"],
      "keeper": "Ben"
    }
  ],
  "next": {
    "date": "2027-03-06",
    "periods": [{"start": "10:00", "minutes": 10}, {"start": "10:15", "minutes": 20}]
  }
}
