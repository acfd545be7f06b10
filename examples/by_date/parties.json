[
  {
    "reference": "CD-3310",
    "travelers": 2,
    "outward": {
      "booked": [
        {
          "from_port": "Calais", "to_port": "Dover",
          "departs": "2027-03-01T08:00:00+01:00", "arrives": "2027-03-01T08:30:00Z",
          "passage_fare": 100
        }
      ],
      "traveled": "canceled",
      "waited_until": "2027-03-02T12:00:00+01:00",
      "receipts": [
        { "id": "M1", "expense": "meals", "amount": 55, "date": "2027-03-01" },
        { "id": "M2", "expense": "meals", "amount": 10, "date": "2027-03-02" },
        { "id": "H1", "expense": "lodging", "amount": 220, "date": "2027-03-01", "nights": 2 }
      ]
    }
  }
]
