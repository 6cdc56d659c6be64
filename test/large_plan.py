#!/usr/bin/env python3
"""Runs the built program, $PROGRAM, with --plan on fifty hops that have ten upgrades each.

Each run takes a few seconds. The costs are as high as they can be, and in the first route every
upgrade saves the same for its cost, so that no plan can be ruled out early.
"""
import json
import os
import random
import subprocess

rng = random.Random(1)


def run(hops, regions, budget_s, *options):
    with open("route.json", "w") as file:
        json.dump({"budget_s": budget_s, "hops": hops}, file)
    with open("samples.json", "w") as file:
        json.dump({"regions": regions}, file)
    command = [os.environ["PROGRAM"], *options, "route.json", "samples.json"]
    ran = subprocess.run(command, capture_output=True, text=True, timeout=60)
    assert ran.returncode in (0, 1), (ran.returncode, ran.stderr)
    return ran.returncode, [line.split() for line in ran.stdout.splitlines()]


def make_hop(region, upgrades):
    bare = {"eband_margin_db": 0, "fallback_margin_db": 0, "fallback_share": 0}
    return {"name": "hop", "region": region, "length_km": 1, **bare, "upgrades": upgrades}


def check_even_savings():
    """An upgrade saves 0.01 s for each unit of its cost, so a plan is a sum of costs."""
    costs = [sorted(rng.sample(range(1, 100_000), 9)) + [100_000] for _ in range(50)]
    hops, regions = [], {"dry": {"years": 1, "events": []}}
    for i, own in enumerate(costs):
        # Each further dB of margin rides out one more depth. A 100 s fade in 10,000 years is 0.01 s,
        # and the steps are split by digit since the fit keeps only three of a duration's.
        events = []
        for k, (low, high) in enumerate(zip([0] + own, own)):
            thousands, rest = divmod(high - low, 1000)
            for depth, seconds in (k + 0.5, thousands * 100_000), (k + 1, rest * 100):
                events.append({"depth_db_per_km": depth, "duration_s": seconds})
        regions[str(i)] = {"years": 10_000, "events": events}
        upgrades = [
            {"name": f"u{cost}", "cost": cost, "eband_margin_db": k + 1} for k, cost in enumerate(own)
        ]
        hops.append(make_hop(str(i), upgrades))

    # Bit n of sums[i] says whether the hops from i on can spend exactly n.
    sums = [1]
    for own in reversed(costs):
        reached = sums[0]
        for cost in own:
            reached |= sums[0] << cost
        sums.insert(0, reached)

    def names_for(money):
        names = []
        for i, own in enumerate(costs):
            cost = next(c for c in [0] + own if c <= money and sums[i + 1] >> (money - c) & 1)
            names.append(f"u{cost}" if cost else "-")
            money -= cost
        return names

    # Hops with no upgrades mustn't slow the search.
    hops = [make_hop("dry", [])] * 100_000 + hops
    for options, exit_code, money in ([], 0, 3_765_433), (["--max-cost", "2500001"], 1, 2_500_001):
        code, lines = run(hops, regions, 12_345.67, "--plan", *options)
        assert code == exit_code
        assert [line[2] for line in lines[100_001:100_051]] == names_for(money)
        total = f"{(5_000_000 - money) / 100:.2f}"
        assert lines[100_051] == ["Route", str(money), "50000.00", total], lines[100_051]
        assert code == 0 or lines[100_054][-1] == "3765433."


def check_relays():
    """Every upgrade has four legs, and each leg meets 20,000 depths."""
    events = [
        {"depth_db_per_km": rng.uniform(0, 40), "duration_s": rng.uniform(10, 500)}
        for _ in range(20_000)
    ]
    regions = {"K": {"years": 100, "events": events}}

    def make_upgrade(k):
        return {
            "name": str(k),
            "cost": rng.randint(90_000, 100_000),
            "eband_margin_db": rng.randint(5, 20),
            "legs_km": [rng.randint(250, 600) / 1000 for _ in range(4)],
        }

    hops = [make_hop("K", [make_upgrade(k) for k in range(10)]) for _ in range(50)]
    code, lines = run(hops, regions, 500_000, "--plan")

    edited = []
    for hop, line in zip(hops, lines[1:]):
        if line[2] == "-":
            edited.append(hop)
            continue
        upgrade = hop["upgrades"][int(line[2])]
        leg = {**make_hop("K", []), "eband_margin_db": upgrade["eband_margin_db"]}
        edited += [{**leg, "length_km": km} for km in upgrade["legs_km"]]

    assert code == 0 and 50 < len(edited) < 200, "some hops should get relays, and some not"
    code, edited_lines = run(edited, regions, 500_000)
    assert code == 0 and edited_lines[len(edited) + 1][:2] == ["Route", lines[51][3]]


check_even_savings()
check_relays()
