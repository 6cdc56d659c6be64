// What the tests of the whole command share. They run the real main, and the real Python model, on
// a simulated machine.
import server/scenarios { CommandResult, run_command, write_file }
import ./main as tool

pub fn with_tool(scene: fn()) { scenarios.run(tool.main, autostart: false, scene) }

pub fn run_on(options: Str, route_json: Str, samples_json: Str = samples) -> CommandResult {
  write_file("route", route_json)
  write_file("samples", samples_json)
  run_command("{options} route samples".trim())
}

pub fn refused(message: Str) -> CommandResult {
  CommandResult { exit_code: 2, stderr: "outage-budget: {message}\n" }
}

pub fn route_of(budget_s: Str, hops: [Text]) -> Text {
  "\{\"budget_s\": {budget_s}, \"hops\": [\n{hops.join(",\n")}]}"
}

// `upgrades` are JSON objects, with commas between them.
pub fn with_upgrades(hop: Str, upgrades: Str) -> Text {
  "{hop.trim_suffix("}")}, \"upgrades\": [{upgrades}]}"
}

// Each year, region K has 300 s of long fades at 10 dB/km, 60 s at 20 and 15 s at 30. Inland's
// fades are all too short to count.
pub const samples = `
  {"regions": {
  "K": {"years": 2, "events": [
    {"depth_db_per_km": 10, "duration_s": 600},
    {"depth_db_per_km": 20, "duration_s": 120},
    {"depth_db_per_km": 30, "duration_s": 30},
    {"depth_db_per_km": 90, "duration_s": 9.9}]},
  "dry": {"years": 1, "events": []},
  "coast": {"years": 1, "events": [
    {"depth_db_per_km": 10, "duration_s": 600},
    {"depth_db_per_km": 15, "duration_s": 300},
    {"depth_db_per_km": 20, "duration_s": 120},
    {"depth_db_per_km": 25, "duration_s": 60},
    {"depth_db_per_km": 30, "duration_s": 30},
    {"depth_db_per_km": 60, "duration_s": 9}]},
  "inland": {"years": 1, "events": [
    {"depth_db_per_km": 30, "duration_s": 5},
    {"depth_db_per_km": 40, "duration_s": 9.99}]}}}
  `

// A hop's name stands for the same length, margins and share in every test, unless the test changes
// them in plain sight. In the coast's rain, these three are down for 210, 210 and 30 s.
pub const harbor = `
  {"name": "Harbor", "length_km": 2, "region": "coast",
    "eband_margin_db": 32, "fallback_margin_db": 8, "fallback_share": 0.2}
  `

pub const ridge = `
  {"name": "Ridge", "length_km": 4, "region": "coast",
    "eband_margin_db": 26, "fallback_margin_db": 22, "fallback_share": 0.5}
  `

pub const mill = `
  {"name": "Mill", "length_km": 3, "region": "coast",
    "eband_margin_db": 29, "fallback_margin_db": 21, "fallback_share": 0.2}
  `

pub fn three_hops(budget_s: Str = "315.36") -> Text { route_of(budget_s, [harbor, ridge, mill]) }

pub fn three_hops_with_upgrades(budget_s: Str = "315.36") -> Text {
  route_of(budget_s, [
    with_upgrades(harbor, `
      {"name": "Big dish", "cost": 900, "eband_margin_db": 44},
      {"name": "High power", "cost": 2500, "eband_margin_db": 50}
      `),
    with_upgrades(ridge, `
      {"name": "Less traffic", "cost": 400, "fallback_share": 0.2},
      {"name": "11 GHz", "cost": 3000, "fallback_ghz": 11, "fallback_margin_db": 34}
      `),
    mill,
  ])
}

// In region K, Tower goes down at 30 dB/km, and Ford, whose fallback has more to carry, at 20.
pub const tower = `
  {"name": "Tower", "length_km": 2, "region": "K",
    "eband_margin_db": 30, "fallback_margin_db": 12, "fallback_share": 0.1}
  `

pub const ford = `
  {"name": "Ford", "length_km": 2.5, "region": "K",
    "eband_margin_db": 30, "fallback_margin_db": 12, "fallback_share": 0.4, "fallback_ghz": 15}
  `

pub fn two_hops(budget_s: Str = "100") -> Text { route_of(budget_s, [tower, ford]) }
