#!/usr/bin/env python3
"""Breaks the model in a copy of the built program, $PROGRAM, and checks that each run then stops.

This is a script because a test in Stet fails as soon as a fake breaks a guarded claim.
"""
import json
import os
import shutil
import subprocess
from pathlib import Path

# This is added to the end of the model. It spoils only the last region's answers, so that a check of
# just the first ones wouldn't pass.
FAULTY_MODEL = """

from types import SimpleNamespace

SoundModel = FadeDurationModel


class FadeDurationModel(SoundModel):
    def depths(self, region):
        depths = super().depths(region)
        return {depths} if region == "L" else depths

    def durations(self, region, depth):
        fit = super().durations(region, depth)
        if (region, depth) != ("L", 30):
            return fit

        def shares_longer_than(durations):
            shares = fit.shares_longer_than(durations)
            return {shares}

        per_year = fit.per_year
        return SimpleNamespace(per_year={per_year}, shares_longer_than=shares_longer_than)
"""

# What stops the run has to be the program's check, and not a crash in Python.
GUARD = "Ensures at src/fade_model.stet"
WRONG_DEPTHS = "the model's depths aren't those of its sample"

shutil.copy(os.environ["PROGRAM"], "main")
shutil.copytree(os.environ["PROGRAM"] + ".foreign", "main.foreign", symlinks=True)
[model] = Path("main.foreign").rglob("fade_durations.py")
shutil.rmtree(model.parent / "__pycache__", ignore_errors=True)
sound_source = model.read_text()

events = [{"depth_db_per_km": depth, "duration_s": 60} for depth in (10, 20, 30)]
hop = {"length_km": 2, "eband_margin_db": 0, "fallback_margin_db": 0, "fallback_share": 0}
regions = {name: {"years": 1, "events": events} for name in "KL"}
hops = [{**hop, "name": name, "region": name} for name in regions]
Path("samples.json").write_text(json.dumps({"regions": regions}))
Path("route.json").write_text(json.dumps({"budget_s": 1000, "hops": hops}))


def run_with(depths="depths", per_year="per_year", shares="shares"):
    """Runs the program with these expressions in place of the model's own answers."""
    faults = FAULTY_MODEL.format(depths=depths, per_year=per_year, shares=shares)
    model.write_text(sound_source + faults)
    return subprocess.run(["./main", "route.json", "samples.json"], capture_output=True, text=True)


def expect_stop(reason, **fault):
    ran = run_with(**fault)
    assert (ran.returncode, ran.stdout) == (101, ""), (fault, ran)
    assert reason in ran.stderr, (fault, ran)


# An answer that's changed but allowed does reach the report, so it's the faults that stop the rest.
ran = run_with(shares="[share / 2 for share in shares]")
assert ran.returncode == 0 and "with 670.00 s to spare" in ran.stdout, ran

for shares in [
    "[0.5] + shares[1:]",
    "shares[:-1] + [1e-300]",
    "[1.000001] + shares[1:]",
    "shares[:-1] + [-1e-300]",
    "shares[:100] + [float('nan')] + shares[101:]",
]:
    expect_stop(GUARD, shares=shares)

expect_stop(GUARD, shares="shares[:-1]")
expect_stop(GUARD, shares="shares + [0.0]")
expect_stop(GUARD, per_year="-1.0")
expect_stop(GUARD, per_year="float('nan')")

# A depth that's given twice would double its time, and one that's dropped would lose it.
for depths in ["depths + depths[-1:]", "depths + depths[:1]", "depths[::-1]"]:
    expect_stop(GUARD, depths=depths)

for depths in [
    "[]",
    "depths[1:]",
    "depths[::2]",
    "depths[:-1]",
    "depths + [depths[-1] + 1]",
    "depths[:-1] + [depths[-1] + 1]",
]:
    expect_stop(WRONG_DEPTHS, depths=depths)
