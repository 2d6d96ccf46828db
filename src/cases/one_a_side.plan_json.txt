{
  "date": "2027-03-06",
  "periods": [
    {
      "start": "10:00",
      "minutes": 10,
      "breaks": [
        8
      ]
    },
    {
      "start": "10:20",
      "minutes": 20,
      "breaks": [
        8
      ]
    }
  ],
  "stoppages": [],
  "running_clock": false,
  "arrivals": [],
  "injuries": [],
  "absences": [],
  "starters": [
    "Ben"
  ],
  "keeper": "Ben",
  "substitutions": [
    {
      "at": "10:20",
      "off": [
        "Ben"
      ],
      "on": [
        "Ana"
      ],
      "keeper": "Ana"
    }
  ]
}
