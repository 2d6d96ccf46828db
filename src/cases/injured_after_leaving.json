{
  "policy": {"team_size": 1, "guarantee_percent": 50},
  "children": [{"name": "Ana"}, {"name": "Ben"}, {"name": "Cy", "left": "2027-03-05"}],
  "matches": [
    {
      "date": "2027-03-06",
      "periods": [{"start": "09:00", "minutes": 10}],
      "injuries": [{"child": "Cy", "until": "15:00"}],
      "starters": ["Ana"],
      "keeper": "Ana"
    },
    {
      "date": "2027-03-06",
      "periods": [{"start": "11:00", "minutes": 10}],
      "starters": ["Ben"],
      "keeper": "Ben"
    }
  ]
}
