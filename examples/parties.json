[
  {
    "reference": "HX-1041",
    "travelers": 2,
    "outward": {
      "booked": [
        {
          "from_port": "Harwich", "to_port": "Hook of Holland",
          "departs": "2027-03-01T23:00:00Z", "arrives": "2027-03-02T08:00:00+01:00",
          "passage_fare": 120, "cabin": { "grade": "outside", "fare": 90 }, "vehicle_fare": 80
        }
      ],
      "traveled": {
        "sailed": [
          {
            "replaces": [1],
            "from_port": "Harwich", "to_port": "IJmuiden",
            "departs": "2027-03-02T01:30:00Z", "arrives": "2027-03-02T10:15:00+01:00",
            "cabin_grade": "inside", "carried_vehicle": true
          }
        ]
      },
      "causes": ["breakdown"],
      "receipts": [{ "id": "R1", "expense": "meals", "amount": 46.80 }]
    },
    "vouchers": [
      { "id": "V1", "amount": 25, "accepted": true },
      { "id": "V2", "amount": 100, "accepted": false }
    ]
  },
  {
    "reference": "DC-2207",
    "travelers": 1,
    "outward": {
      "booked": [
        {
          "from_port": "Dover", "to_port": "Calais",
          "departs": "2027-03-01T08:00:00Z", "arrives": "2027-03-01T10:30:00+01:00",
          "passage_fare": 35
        }
      ],
      "traveled": {
        "sailed": [
          {
            "replaces": [1],
            "from_port": "Dover", "to_port": "Calais",
            "departs": "2027-03-01T14:00:00Z", "arrives": "2027-03-01T16:40:00+01:00"
          }
        ]
      },
      "causes": ["storm"]
    },
    "return": {
      "booked": [
        {
          "from_port": "Calais", "to_port": "Dover",
          "departs": "2027-03-01T18:00:00+01:00", "arrives": "2027-03-01T18:30:00Z",
          "passage_fare": 35
        }
      ],
      "traveled": "unused"
    }
  }
]
