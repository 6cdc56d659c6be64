{"regions": {
  "coast": {"years": 3, "events": [
    {"depth_db_per_km": 8, "duration_s": 140},
    {"depth_db_per_km": 8, "duration_s": 194},
    {"depth_db_per_km": 8, "duration_s": 62},
    {"depth_db_per_km": 8, "duration_s": 465},
    {"depth_db_per_km": 8, "duration_s": 269},
    {"depth_db_per_km": 8, "duration_s": 123},
    {"depth_db_per_km": 12, "duration_s": 300},
    {"depth_db_per_km": 12, "duration_s": 57},
    {"depth_db_per_km": 12, "duration_s": 3013},
    {"depth_db_per_km": 12, "duration_s": 273},
    {"depth_db_per_km": 12, "duration_s": 150},
    {"depth_db_per_km": 12, "duration_s": 141},
    {"depth_db_per_km": 16, "duration_s": 102},
    {"depth_db_per_km": 16, "duration_s": 547},
    {"depth_db_per_km": 16, "duration_s": 92},
    {"depth_db_per_km": 16, "duration_s": 125},
    {"depth_db_per_km": 16, "duration_s": 36},
    {"depth_db_per_km": 22, "duration_s": 22},
    {"depth_db_per_km": 22, "duration_s": 50},
    {"depth_db_per_km": 22, "duration_s": 44},
    {"depth_db_per_km": 22, "duration_s": 77},
    {"depth_db_per_km": 30, "duration_s": 8},
    {"depth_db_per_km": 30, "duration_s": 11},
    {"depth_db_per_km": 30, "duration_s": 8},
    {"depth_db_per_km": 45, "duration_s": 12},
    {"depth_db_per_km": 45, "duration_s": 2}
  ]},
  "inland": {"years": 5, "events": [
    {"depth_db_per_km": 8, "duration_s": 48},
    {"depth_db_per_km": 8, "duration_s": 41},
    {"depth_db_per_km": 8, "duration_s": 8},
    {"depth_db_per_km": 8, "duration_s": 518},
    {"depth_db_per_km": 8, "duration_s": 92},
    {"depth_db_per_km": 12, "duration_s": 80},
    {"depth_db_per_km": 12, "duration_s": 209},
    {"depth_db_per_km": 12, "duration_s": 58},
    {"depth_db_per_km": 12, "duration_s": 436},
    {"depth_db_per_km": 18, "duration_s": 81},
    {"depth_db_per_km": 18, "duration_s": 10},
    {"depth_db_per_km": 18, "duration_s": 12},
    {"depth_db_per_km": 18, "duration_s": 131},
    {"depth_db_per_km": 26, "duration_s": 117},
    {"depth_db_per_km": 26, "duration_s": 9},
    {"depth_db_per_km": 26, "duration_s": 4}
  ]}
}}
