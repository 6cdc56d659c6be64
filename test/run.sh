#!/bin/sh
# Runs the built program, $PROGRAM, with its Python model, on real files in an empty folder.
set -eu

cat > route.json <<'END'
{"budget_s": 300, "hops": [{"name": "Ridge", "length_km": 2, "region": "K",
  "eband_margin_db": 30, "fallback_margin_db": 12, "fallback_share": 0.1}]}
END
cat > samples.json <<'END'
{"regions": {"K": {"years": 2, "events": [
  {"depth_db_per_km": 30, "duration_s": 600}, {"depth_db_per_km": 90, "duration_s": 9}]}}}
END

"$PROGRAM" route.json samples.json > out
grep -Eq 'Ridge +K +2 +300\.00 +100\.0%' out

code=0
"$PROGRAM" route.json missing.json 2> err || code=$?
test "$code" = 2
grep -q 'no such file or folder' err

"$PROGRAM" --help | grep -q usage
