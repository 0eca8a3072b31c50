{
  "name": "Demo: BGA solder joints (simulated)",
  "cycle": {"hot_celsius": 125, "cold_celsius": -40, "dwell_seconds": 600, "max_gap_seconds": 180},
  "bad_readings_to_fail": 5,
  "intermittent": {"events": 3, "within_cycles": 10},
  "designs": [
    {"name": "SnPb", "max_ohms": 5, "max_rise_percent": 20,
     "samples": ["A01", "A02", "A03", "A04", "A05", "A06", "A07", "A08", "A09", "A10", "A11", "A12"]},
    {"name": "SAC305", "max_ohms": 5, "max_rise_percent": 20,
     "samples": ["B01", "B02", "B03", "B04", "B05", "B06", "B07", "B08", "B09", "B10", "B11", "B12"]},
    {"name": "Innolot", "max_ohms": 5, "max_rise_percent": 20,
     "samples": ["C01", "C02", "C03", "C04", "C05", "C06", "C07", "C08", "C09", "C10", "C11", "C12"]}
  ]
}
