{
  "policy": {"team_size": 2, "guarantee_percent": 75, "goal_credit_percent": 50, "daily_limit": 30},
  "children": [{"name": "Ana"}, {"name": "Ben"}, {"name": "Cy"}, {"name": "Di"}],
  "matches": [
    {
      "date": "2027-02-27",
      "periods": [{"start": "09:00", "minutes": 40}],
      "starters": ["Di", "Cy"],
      "keeper": "Di",
      "substitutions": [{"at": "09:10", "off": ["Cy"], "on": ["Ben"]}]
    }
  ],
  "next": {"date": "2027-03-06", "periods": [{"start": "10:00", "minutes": 20}]},
  "later": [
    {
      "date": "2027-03-06",
      "periods": [{"start": "11:00", "minutes": 20}, {"start": "11:25", "minutes": 10}]
    }
  ]
}
