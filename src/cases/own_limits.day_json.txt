[
  {
    "date": "2027-03-06",
    "periods": [
      {
        "start": "10:00",
        "minutes": 10,
        "breaks": []
      },
      {
        "start": "10:15",
        "minutes": 10,
        "breaks": []
      }
    ],
    "stoppages": [],
    "running_clock": false,
    "arrivals": [],
    "injuries": [],
    "absences": [],
    "starters": [
      "Ana"
    ],
    "keeper": "Ana",
    "substitutions": []
  },
  {
    "date": "2027-03-06",
    "periods": [
      {
        "start": "11:00",
        "minutes": 10,
        "breaks": []
      },
      {
        "start": "11:15",
        "minutes": 10,
        "breaks": []
      }
    ],
    "stoppages": [],
    "running_clock": false,
    "arrivals": [
      {
        "child": "Ana",
        "at": "11:15"
      }
    ],
    "injuries": [],
    "absences": [
      {
        "child": "Ben",
        "from": "11:10",
        "until": "12:00"
      }
    ],
    "starters": [
      "Ben"
    ],
    "keeper": "Ben",
    "substitutions": [
      {
        "at": "11:15",
        "off": [
          "Ben"
        ],
        "on": [
          "Ana"
        ],
        "keeper": "Ana"
      }
    ]
  }
]
