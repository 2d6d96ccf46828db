{
  "policy": {"team_size": 2, "guarantee_percent": 40, "daily_limit": 30, "goal_credit_percent": 25},
  "children": [
    {"name": "Ana"},
    {"name": "Ben"},
    {"name": "Cy"},
    {"name": "Di", "left": "2027-03-01"}
  ],
  "matches": [
    {
      "date": "2027-03-06",
      "periods": [{"start": "09:00", "minutes": 20}],
      "starters": ["Ana", "Cy"],
      "keeper": "Ana"
    }
  ],
  "next": {"date": "2027-03-06", "periods": [{"start": "10:00", "minutes": 10}]},
  "later": [{"date": "2027-03-06", "periods": [{"start": "11:00", "minutes": 10}]}]
}
