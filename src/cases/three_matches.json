{
  "policy": {
    "team_size": 2,
    "guarantee_percent": 50,
    "daily_limit": 30,
    "goal_credit_percent": 50,
    "goal_limit": 10
  },
  "children": [{"name": "Ana"}, {"name": "Ben"}, {"name": "Cy"}],
  "matches": [
    {
      "date": "2027-02-27",
      "periods": [{"start": "09:00", "minutes": 20}],
      "starters": ["Ana", "Cy"],
      "keeper": "Cy"
    }
  ],
  "next": {
    "date": "2027-03-06",
    "periods": [{"start": "10:00", "minutes": 10}, {"start": "10:15", "minutes": 10}],
    "arrivals": [{"child": "Ben", "at": "10:15"}]
  },
  "later": [
    {
      "date": "2027-03-06",
      "periods": [{"start": "12:00", "minutes": 10}, {"start": "12:15", "minutes": 10}],
      "absences": [{"child": "Ana", "from": "12:10"}]
    },
    {
      "date": "2027-03-06",
      "periods": [{"start": "11:00", "minutes": 10}],
      "absences": [{"child": "Cy"}]
    }
  ]
}
