{
  "pool": {
    "diameter_m": 3.0,
    "pumps": [
      {"x_m": 0.0, "y_m": -1.1, "heading_degrees": 10, "speed_cm_s": 25},
      {"x_m": -0.6, "y_m": 0.9, "heading_degrees": 225, "speed_cm_s": 18}
    ]
  },
  "wish": {"chimes_per_minute": 45},
  "bowls": [
    {"name": "celadon 1", "diameter_cm": 31.5, "pitch": "D4"},
    {"name": "celadon 2", "diameter_cm": 27, "pitch": "Eb4"},
    {"name": "celadon 3", "diameter_cm": 27, "pitch": "F#4"},
    {"name": "celadon 4", "diameter_cm": 26, "pitch": "G4"},
    {"name": "celadon 5", "diameter_cm": 25, "pitch": "G4"},
    {"name": "celadon 6", "diameter_cm": 25, "pitch": "A4+8"},
    {"name": "celadon 7", "diameter_cm": 24.5, "pitch": "F#4"},
    {"name": "white 1", "diameter_cm": 24.5, "pitch": "Ab4"},
    {"name": "white 2", "diameter_cm": 24.5, "pitch": "F#4"},
    {"name": "white 3", "diameter_cm": 24, "pitch": "Ab4"},
    {"name": "white 4", "diameter_cm": 23.5, "pitch": "Bb4"},
    {"name": "white 5", "diameter_cm": 23.5, "pitch": "F#4"},
    {"name": "white 6", "diameter_cm": 23, "pitch": "Bb4"},
    {"name": "white 7", "diameter_cm": 20, "pitch": "B4+4"},
    {"name": "white 8", "diameter_cm": 20, "pitch": "C5"},
    {"name": "white 9", "diameter_cm": 20, "pitch": "B4"},
    {"name": "white 10", "diameter_cm": 18, "pitch": "Eb5"},
    {"name": "indigo 1", "diameter_cm": 18.5, "pitch": "Eb5"},
    {"name": "indigo 2", "diameter_cm": 18.5, "pitch": "Eb5"},
    {"name": "indigo 3", "diameter_cm": 17, "pitch": "E5"},
    {"name": "indigo 4", "diameter_cm": 16, "pitch": "F5+8"},
    {"name": "indigo 5", "diameter_cm": 15.5, "pitch": "F#5"},
    {"name": "indigo 6", "diameter_cm": 15.5, "pitch": "F#5"},
    {"name": "indigo 7", "diameter_cm": 14.5, "pitch": "F#5"},
    {"name": "indigo 8", "diameter_cm": 14.5, "pitch": "Bb5"},
    {"name": "indigo 9", "diameter_cm": 14, "pitch": "Bb5"},
    {"name": "tea 1", "diameter_cm": 14, "pitch": "F#5"},
    {"name": "tea 2", "diameter_cm": 13, "pitch": "B5"},
    {"name": "tea 3", "diameter_cm": 12.5, "pitch": "B5"},
    {"name": "tea 4", "diameter_cm": 12.5, "pitch": "Bb5+1"},
    {"name": "tea 5", "diameter_cm": 10.5, "pitch": "D6"},
    {"name": "tea 6", "diameter_cm": 10, "pitch": "E6"}
  ]
}
