{"budget_s": 315.36, "hops": [
  {"name": "Harbor-Ridge", "length_km": 1.8, "region": "coast",
   "eband_margin_db": 32, "fallback_margin_db": 8, "fallback_share": 0.1},
  {"name": "Ridge-Mill", "length_km": 4.2, "region": "coast",
   "eband_margin_db": 26, "fallback_margin_db": 22, "fallback_share": 0.5, "fallback_ghz": 23},
  {"name": "Mill-Depot", "length_km": 3, "region": "inland",
   "eband_margin_db": 29, "fallback_margin_db": 12, "fallback_share": 0.25}
]}
