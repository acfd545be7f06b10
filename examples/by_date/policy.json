{
  "delay_bands": [{ "min_delay_minutes": 60, "percent": 25 }],
  "pointless_return": { "min_delay_minutes": 90, "stay_lost_percent": 50 },
  "meals": { "min_delay_minutes": 90, "per_traveler_per_day": 20, "max_days": 3 },
  "lodging": { "min_delay_minutes": 480, "per_traveler_per_day": 80, "max_days": 3 },
  "by_date": { "utc_offset_minutes": 60, "night_minutes": 240 }
}
