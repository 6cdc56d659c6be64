#!/usr/bin/env python3
"""Runs the built program, $PROGRAM, on a route in which every hop has a region of its own.

That takes about a second, and over a minute if each region is compared with each hop.
"""
import json
import os
import subprocess

names = [f"cell-{number:06}" for number in range(200_000)]
regions = {name: {"years": 1, "events": []} for name in names}
regions[names[-1]]["events"].append({"depth_db_per_km": 30, "duration_s": 60})
hop = {"length_km": 2, "eband_margin_db": 0, "fallback_margin_db": 0, "fallback_share": 0}
hops = [{**hop, "name": name, "region": name} for name in names]
with open("samples.json", "w") as file:
    json.dump({"regions": regions}, file)
with open("route.json", "w") as file:
    json.dump({"budget_s": 100, "hops": hops}, file)

command = [os.environ["PROGRAM"], "route.json", "samples.json"]
ran = subprocess.run(command, capture_output=True, text=True, timeout=30)
assert ran.returncode == 0, (ran.returncode, ran.stderr)
warnings = "".join(
    f"Hop {number} ({name}) wasn't tested: its region has no fade of ten seconds or longer.\n"
    for number, name in enumerate(names[:-1], start=1)
)
ending = "with 40.00 s to spare.\nHop 200000 (cell-199999) spends the most.\n"
assert ran.stdout.endswith(ending + warnings)
