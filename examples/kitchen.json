{
  "pool": {
    "diameter_m": 1.5,
    "pumps": [{"x_m": 0, "y_m": -0.55, "heading_degrees": 10, "speed_cm_s": 25}]
  },
  "wish": {"chimes_per_minute": 3, "intervals": ["major_third", "fourth", "fifth"]},
  "bowls": [
    {"name": "salad", "diameter_cm": 26, "pitch": "G4", "float": "always"},
    {"name": "soup", "diameter_cm": 19, "pitch": "C5", "ring_seconds": 5},
    {"name": "rice", "diameter_cm": 15, "pitch": "Eb5-12"},
    {"name": "tea", "diameter_cm": 14, "pitch": "659.3 Hz"}
  ]
}
