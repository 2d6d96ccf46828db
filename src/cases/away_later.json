{
  "policy": {"team_size": 1, "guarantee_percent": 50},
  "children": [{"name": "Ana"}, {"name": "Ben"}, {"name": "Cy"}],
  "next": {
    "date": "2027-03-06",
    "periods": [{"start": "09:00", "minutes": 10}],
    "arrivals": [{"child": "Cy", "at": "24:00"}],
    "absences": [{"child": "Ben", "from": "13:00", "until": "15:00"}],
    "injuries": [{"child": "Ben"}]
  },
  "later": [
    {
      "date": "2027-03-06",
      "periods": [{"start": "11:00", "minutes": 20, "breaks": [10]}],
      "absences": [{"child": "Ana"}, {"child": "Cy", "from": "11:10"}]
    }
  ]
}
