{
  "roads": {
    "Calais": { "Dunkirk": { "km": 45, "minutes": 40 } },
    "Dover": { "Newhaven": { "km": 125, "minutes": 120 } },
    "Hook of Holland": { "IJmuiden": { "km": 80, "minutes": 70 } }
  }
}
