{
  "policy": {
    "team_size": 2,
    "guarantee_percent": 50,
    "daily_limit": 20,
    "goal_credit_percent": 50
  },
  "children": [{"name": "Ana"}, {"name": "Ben"}, {"name": "Cy"}],
  "matches": [
    {
      "date": "2027-02-27",
      "periods": [{"start": "09:00", "minutes": 20}],
      "starters": ["Ana", "Ben"],
      "keeper": "Ben"
    }
  ],
  "next": {"date": "2027-03-06", "periods": [{"start": "10:00", "minutes": 10}]},
  "later": [
    {
      "date": "2027-03-06",
      "periods": [{"start": "11:00", "minutes": 10}, {"start": "11:15", "minutes": 10}],
      "arrivals": [{"child": "Ben", "at": "11:15"}],
      "absences": [{"child": "Cy", "from": "11:10"}]
    }
  ]
}
