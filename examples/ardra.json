{
  "sun": { "radius_km": 720000 },
  "planet": {
    "name": "Ardra",
    "radius_km": 6100,
    "orbit_radius_km": 158000000,
    "year_days": 341.25,
    "day_hours": 26,
    "tilt_degrees": 21,
    "start_degrees": 280
  },
  "moon": {
    "radius_km": 1850,
    "orbit_radius_km": 352000,
    "orbit_days": 23.31,
    "tilt_degrees": 4.2,
    "node_degrees": 65,
    "start_degrees": 140
  },
  "towns": [
    { "name": "Velmar", "latitude": 34.5, "longitude": 12 },
    { "name": "Oskerry", "latitude": 49, "longitude": -9 },
    { "name": "Tamarind Bay", "latitude": 11, "longitude": 38 },
    { "name": "Highfold", "latitude": 41, "longitude": 47 },
    { "name": "Saltgate", "latitude": 22, "longitude": -27 },
    { "name": "Far Anselm", "latitude": -33, "longitude": 151 }
  ],
  "wishes": [
    { "town": "Velmar", "sees": "total", "min_minutes": 5, "min_sun_degrees": 15, "weight": 3 },
    { "town": "Oskerry", "sees": "partial", "min_cover_percent": 60, "weight": 2 },
    { "town": "Far Anselm", "sees": "nothing" }
  ]
}
