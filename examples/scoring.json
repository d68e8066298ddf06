{
  "time_zone": "Europe/London",
  "minutes_to_get_ready": 45,
  "minutes_to_wind_down": 45,
  "catch_up_percent_by_hour": [
    90, 90, 90, 90, 90, 90, 80, 70, 70, 70, 70, 60,
    50, 50, 50, 40, 30, 20, 10,  0,  0,  0, 30, 60
  ],
  "recovery_minutes_per_day": 120,
  "shortest_break_minutes": 360,
  "shortfall_points": [
    {"from_minutes": 120, "points": 1},
    {"from_minutes": 240, "points": 2},
    {"from_minutes": 360, "points": 3},
    {"from_minutes": 480, "points": 4},
    {"from_minutes": 600, "points": 5},
    {"from_minutes": 720, "points": 6},
    {"from_minutes": 840, "points": 8},
    {"from_minutes": 960, "points": 11}
  ],
  "stretch_points": [
    {"from_minutes": 660, "points": 1},
    {"from_minutes": 780, "points": 2},
    {"from_minutes": 840, "points": 4},
    {"from_minutes": 900, "points": 7},
    {"from_minutes": 960, "points": 11}
  ],
  "points_by_hour": [
    2, 2, 3, 3, 3, 3, 2, 0, 0, 0, 0, 0,
    0, 0, 0, 0, 0, 0, 0, 0, 0, 0, 1, 1
  ],
  "limit": 10
}
