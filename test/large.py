#!/usr/bin/env python3
"""Runs the built program, $PROGRAM, on a long route and a large sample.

Each hop is compared with a plain count that uses no fit: the time that the sample's own events of
ten seconds or longer kept both bands down.
"""
import json
import math
import os
import random
import subprocess
from fractions import Fraction

YEARS = 1000
rng = random.Random(1)


def make_regions(make_depth):
    def make_event():
        return {"depth_db_per_km": make_depth(), "duration_s": rng.lognormvariate(3, 1.5)}

    return {
        name: {"years": YEARS, "events": [make_event() for _ in range(100_000)]} for name in "KLM"
    }


def make_hop(number):
    return {
        "name": f"hop-{number}",
        "length_km": rng.choice([0.5, 1, 2, 4]),
        "region": rng.choice("KLM"),
        "eband_margin_db": rng.randint(10, 60),
        "fallback_margin_db": rng.randint(0, 30),
        "fallback_share": rng.choice([0.1, 0.5, 1]),
    }


def measured_seconds(hop, seconds_by_depth):
    usable_fallback_db = hop["fallback_margin_db"] - {0.1: 0, 0.5: 9, 1: 24}[hop["fallback_share"]]
    total = 0
    for depth, seconds in seconds_by_depth.items():
        rain_rate = (depth / 1.1668) ** (1 / 0.7021)
        is_eband_down = depth * hop["length_km"] > hop["eband_margin_db"]
        is_fallback_down = 0.07708 * rain_rate**1.0025 * hop["length_km"] > usable_fallback_db
        if is_eband_down and is_fallback_down:
            total += seconds
    return total / YEARS


def long_seconds_by_depth(events):
    totals = {}
    for event in events:
        if event["duration_s"] >= 10:
            depth = event["depth_db_per_km"]
            totals[depth] = totals.get(depth, 0) + event["duration_s"]
    return totals


def run(*options):
    command = [os.environ["PROGRAM"], *options, "route.json", "samples.json"]
    return subprocess.run(command, capture_output=True, text=True)


def check(regions, hop_count):
    hops = [make_hop(number) for number in range(hop_count)]
    with open("samples.json", "w") as file:
        json.dump({"regions": regions}, file)
    with open("route.json", "w") as file:
        json.dump({"budget_s": 300, "hops": hops}, file)

    ran = run()
    assert ran.returncode == 1, (ran.returncode, ran.stderr)
    lines = ran.stdout.splitlines()
    reported = [float(line.split()[4]) for line in lines[1 : len(hops) + 1]]

    by_region = {name: long_seconds_by_depth(region["events"]) for name, region in regions.items()}
    for hop, seconds in zip(hops, reported, strict=True):
        measured = measured_seconds(hop, by_region[hop["region"]])
        assert measured - 0.01 <= seconds <= measured * 1.02 + 0.01, (hop, seconds, measured)

    assert 0 in reported and max(reported) > 1000, "the route should have both safe and weak hops"
    assert lines[len(hops) + 1].split()[:2] == ["Route", f"{sum(reported):.2f}"]
    assert f"(hop-{reported.index(max(reported))}) spends the most" in ran.stdout

    # An overlap leaves the hops' figures alone, and comes off their sum.
    lines = run("--overlap", "33").stdout.splitlines()
    assert [float(line.split()[4]) for line in lines[1 : len(hops) + 1]] == reported
    left = math.ceil(Fraction(f"{sum(reported):.2f}") * 67) / 100
    assert lines[len(hops) + 1].split()[:2] == ["Route", f"{left:.2f}"]
    assert lines[len(hops) + 4] == f"Without the overlap, the total would be {sum(reported):.2f} s."


check(make_regions(lambda: rng.randint(1, 400) / 10), hop_count=1000)

# Here no two fades have the same depth, so each hop meets tens of thousands of depths.
check(make_regions(lambda: rng.uniform(0, 40)), hop_count=50)
