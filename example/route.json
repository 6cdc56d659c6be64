{"budget_s": 315.36, "hops": [
  {"name": "Harbor-Ridge", "length_km": 1.8, "region": "coast",
   "eband_margin_db": 32, "fallback_margin_db": 8, "fallback_share": 0.1, "upgrades": [
    {"name": "Big dish", "cost": 900, "eband_margin_db": 44}]},
  {"name": "Ridge-Mill", "length_km": 4.2, "region": "coast",
   "eband_margin_db": 26, "fallback_margin_db": 22, "fallback_share": 0.5, "fallback_ghz": 23,
   "upgrades": [
    {"name": "Less traffic", "cost": 400, "fallback_share": 0.2},
    {"name": "15 GHz", "cost": 3000, "fallback_ghz": 15, "fallback_margin_db": 24},
    {"name": "One relay", "cost": 9000, "legs_km": [2, 2.3]}]},
  {"name": "Mill-Depot", "length_km": 3, "region": "inland",
   "eband_margin_db": 29, "fallback_margin_db": 12, "fallback_share": 0.25}
]}
