// outage-budget [--overlap N | --plan [--max-cost N]] ROUTE SAMPLES
//
// Reads a route and sample fade events, and reports the route's yearly unavailability, or which
// of its upgrades to buy.
import cli
import io
import json { Json }
import ./budget
import ./climate
import ./fade_model
import ./outage { Overlap }
import ./plan
import ./plan_report
import ./refusal
import ./report
import ./route { Route, UnknownRegion, are_sites_of }
import ./samples_file { Samples }
import ./search { Money }
import ./upgrade

// Reports a hybrid E-band route's yearly unavailability against its budget.
data Options {
  route: cli.File,    // the budget and the hops, as JSON
  samples: cli.File,  // each rain region's sample fade events, as JSON
  plan: Bool,         // choose the cheapest upgrades that meet the budget
  max_cost: Money?,   // with --plan, spend no more than N
  overlap: Overlap?,  // take N percent, 0 to 90, off the total for storms that hops share
}
  where plan or max_cost is none, "--max-cost needs --plan",
    not plan or overlap is none, "--overlap can't be used with --plan, which is for the worst case"

Options is cli.Cli {
  route as "ROUTE", samples as "SAMPLES", max_cost as "--max-cost N", overlap as "--overlap N"
}

type Failure = bad_input(LogLine) | lost_output(LogLine)

// Every region that a hop is in goes to the model with the samples that were read for it.
claim before climate.of(kept) {
  any read<Route> returned route {
    any read<Samples> returned samples {
      every hop in route.hops {
        identical(kept.regions.get(hop.region), samples.regions.get(hop.region))
      }
    }
  }
}

// What's assessed is the route that was read, with all of its hops in order and its own budget, at
// the overlap on the command line.
claim before budget.assess(sites, allowed, overlap) {
  any read<Route> returned route {
    any climate.of returned rain {
      any cli.read<Options> returned options {
        allowed == route.budget_s
          and are_sites_of(sites, route.hops, rain)
          and overlap == (options.overlap else 0)
      }
    }
  }
}

// The same goes for what's planned, which is held to the limit on the command line, and is
// never planned with an overlap.
claim before plan.make(hops, sites, allowed, max_cost) {
  any read<Route> returned route {
    any climate.of returned rain {
      any cli.read<Options> returned options {
        hops == route.hops
          and allowed == route.budget_s
          and are_sites_of(sites, route.hops, rain)
          and max_cost == options.max_cost
          and options.overlap is none
      }
    }
  }
}

// Nothing is written until that's done and the upgrades have been checked. Then it's the report of
// that plan with --plan, and of that assessment without it.
claim before io.write_stdout(written) {
  any read<Route> returned route {
    upgrade.check_all(route.hops) returned _ and any cli.read<Options> returned options {
      if options.plan {
        any plan.make returned chosen { written == plan_report.text(route, chosen).bytes }
      } else {
        any budget.assess returned assessment { written == report.text(route, assessment).bytes }
      }
    }
  }
}

// There's no other way to ask the model or to print, apart from the help.
claim never uses fade_model.FadeModel except [climate.of]
claim never uses Stdout except [io.write_stdout, cli.read, cli.report]

fn read<T: Json + Owned>(input: refusal.Input, file: cli.File) -> T {
  bytes = io.read(file.path()) catch e { fail Failure.bad_input("{e}") }
  json.decode_strict<T>(bytes) catch e {
    fail Failure.bad_input(refusal.bad_json(input, file, bytes, e))
  }
}

// Returns whether the route, as reported, is within its budget.
fn run(options: Options) -> Bool {
  route = read<Route>(:route, options.route)
  upgrade.check_all(route.hops) catch e {
    fail Failure.bad_input(refusal.bad_upgrade(options.route, e))
  }

  var samples = read<Samples>(:samples, options.samples)

  // Asking the model about a region takes most of a run's time, so only the route's are kept.
  on_route = Set.of(route.hops.map(hop => hop.region))
  samples.regions.retain((name, _) => on_route.has(name))
  rain = climate.of(samples)
  sites = route.sites(rain) catch UnknownRegion(e) {
    fail Failure.bad_input(refusal.unknown_region(options.samples, e))
  }

  if options.plan {
    chosen = plan.make(route.hops, sites, route.budget_s, options.max_cost)
    print(plan_report.text(route, chosen))
    return chosen.verdict is :within(_)
  }

  assessment = budget.assess(sites, route.budget_s, options.overlap else 0)
  print(report.text(route, assessment))
  assessment.verdict is :within(_)
}

fn print(text: Str) {
  io.write_stdout(text) catch e { fail Failure.lost_output("the report is incomplete: {e}") }
}

fn main() -> u8 {
  // Each step is taken once, so all of the claims are about the same route and assessment.
  claim read<Route>.calls.size <= 1 and read<Samples>.calls.size <= 1
  claim climate.of.calls.size <= 1 and budget.assess.calls.size + plan.make.calls.size <= 1

  // Once the report is written, the exit code is 0 if the total is within the budget and 1 if not.
  claim not io.write_stdout returned _
    or (any budget.assess(_, allowed, _) returned assessment {
      result == if assessment.total <= allowed { 0 } else { 1 }
    })
    or (any plan.make(_, _, allowed, _) returned chosen {
      result == if chosen.total <= allowed { 0 } else { 1 }
    })

  // A route that wasn't assessed and reported is never said to be within its budget, or over it.
  claim if result <= 1 { cli.read<Options> failed _ or io.write_stdout returned _ }

  options = cli.read<Options>("outage-budget", reject_repeats: true) catch e {
    return cli.report(e)
  }

  is_within = run(options) catch failure {
    return match failure {
      :bad_input(message) => io.report(2, "outage-budget: {message}")
      :lost_output(message) => io.report(3, "outage-budget: {message}")
    }
  }

  if is_within { 0 } else { 1 }
}
