{
  "delay_bands": [
    { "trips_up_to_minutes": 240, "min_delay_minutes": 60, "percent": 25 },
    { "trips_up_to_minutes": 240, "min_delay_minutes": 121, "percent": 50 },
    { "trips_up_to_minutes": 480, "min_delay_minutes": 120, "percent": 25 },
    { "trips_up_to_minutes": 480, "min_delay_minutes": 241, "percent": 50 },
    { "trips_up_to_minutes": 1440, "min_delay_minutes": 180, "percent": 25 },
    { "trips_up_to_minutes": 1440, "min_delay_minutes": 361, "percent": 50 },
    { "min_delay_minutes": 360, "percent": 25 },
    { "min_delay_minutes": 721, "percent": 50 }
  ],
  "pointless_return": { "min_delay_minutes": 90, "stay_lost_percent": 50 },
  "causes": {
    "breakdown": [],
    "storm": ["delay", "lodging"],
    "port_closure": ["delay", "vehicle"]
  },
  "cabin_values": { "suite": 300, "outside": 150, "inside": 100, "seat": 15 },
  "driving_per_km": 0.30,
  "roads": {
    "Calais": { "Dunkirk": { "km": 45, "minutes": 40 } },
    "Dover": { "Newhaven": { "km": 125, "minutes": 120 } },
    "Hook of Holland": { "IJmuiden": { "km": 80, "minutes": 70 } }
  },
  "meals": { "min_delay_minutes": 90, "per_traveler_per_day": 20, "max_days": 3 },
  "lodging": { "min_delay_minutes": 480, "per_traveler_per_day": 80, "max_days": 3 },
  "transport": { "min_delay_minutes": 240, "per_traveler_per_day": 35, "max_days": 1 }
}
