{
  "policy": {"team_size": 1, "guarantee_percent": 50},
  "children": [{"name": "Ana", "daily_limit": 30}, {"name": "Ben", "daily_limit": 15}],
  "next": {
    "date": "2027-03-06",
    "periods": [{"start": "10:00", "minutes": 10}, {"start": "10:15", "minutes": 10}]
  },
  "later": [
    {
      "date": "2027-03-06",
      "periods": [{"start": "11:00", "minutes": 10}, {"start": "11:15", "minutes": 10}],
      "arrivals": [{"child": "Ana", "at": "11:15"}],
      "absences": [{"child": "Ben", "from": "11:10", "until": "12:00"}]
    }
  ]
}
