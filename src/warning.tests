// These tests run the real main, and the real Python model, on a simulated machine.
import server/scenarios { CommandResult, run_command, write_file }
import ./main as tool

// Inland's fades are all too short to count.
const samples = `
  {"regions": {
  "coast": {"years": 1, "events": [
    {"depth_db_per_km": 10, "duration_s": 600},
    {"depth_db_per_km": 15, "duration_s": 300},
    {"depth_db_per_km": 20, "duration_s": 120},
    {"depth_db_per_km": 25, "duration_s": 60},
    {"depth_db_per_km": 30, "duration_s": 30},
    {"depth_db_per_km": 60, "duration_s": 9}]},
  "inland": {"years": 1, "events": [
    {"depth_db_per_km": 30, "duration_s": 5},
    {"depth_db_per_km": 40, "duration_s": 9.99}]}}}
  `

const harbor = `
  {"name": "Harbor", "length_km": 2, "region": "inland",
    "eband_margin_db": 30, "fallback_margin_db": 5, "fallback_share": 0.2}
  `

const no_inland_events = `{"regions": {"inland": {"years": 1, "events": []}}}`

fn route_of(budget_s: Str, hops: [Str]) -> Text {
  "\{\"budget_s\": {budget_s}, \"hops\": [{hops.join(", ")}]}"
}

fn with_tool(scene: fn()) { scenarios.run(tool.main, autostart: false, scene) }

fn run_on(options: Str, route_json: Str, samples_json: Str = samples) -> CommandResult {
  write_file("route", route_json)
  write_file("samples", samples_json)
  run_command("{options} route samples".trim())
}

test "a hop in a region with no long fade is said to be untested" with scenarios {
  with_tool(() => {
    for options in ["", "--overlap 10", "--plan"] {
      for samples_json in [samples, no_inland_events] {
        ran = run_on(options, route_of("315.36", [harbor]), samples_json)
        expect ran.exit_code == 0
        expect ran.stdout.ends_with("""
          with 315.36 s to spare.
          Hop 1 (Harbor) wasn't tested: its region has no fade of ten seconds or longer.

          """)
      }
    }
  })
}

test "one fade of exactly ten seconds tests a hop, however shallow it is" with scenarios {
  one_fade = no_inland_events.replace("[]", `[{"depth_db_per_km": 0, "duration_s": 10}]`)
  with_tool(() => {
    ran = run_on("", route_of("315.36", [harbor]), one_fade)
    expect ran.exit_code == 0 and not ran.stdout.contains("wasn't tested")
  })
}
