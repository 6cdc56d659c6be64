// outage-budget ROUTE SAMPLES
//
// Reads a route and sample fade events, and reports the route's yearly unavailability.
import cli
import io
import json { Json }
import ./budget { Verdict }
import ./climate { Samples }
import ./report
import ./route { Route, UnknownRegion }

// Reports a hybrid E-band route's yearly unavailability against its budget.
data Options {
  route: cli.File,    // the budget and the hops, as JSON
  samples: cli.File,  // each rain region's sample fade events, as JSON
}

Options is cli.Cli { route as "ROUTE", samples as "SAMPLES" }

type Failure = bad_input(LogLine) | lost_output(LogLine)

fn read<T: Json + Owned>(file: cli.File) -> T {
  bytes = io.read(file.path()) catch e { fail Failure.bad_input("{e}") }
  json.decode_strict<T>(bytes) catch e { fail Failure.bad_input("{file}: {e}") }
}

fn run(options: Options) -> Verdict {
  planned = read<Route>(options.route)
  var samples = read<Samples>(options.samples)

  // Asking the model about a region takes most of a run's time, so only the route's are kept.
  samples.regions.retain((name, _) => planned.hops.any(hop => hop.region == name))
  rain = climate.of(samples)
  exposures = planned.exposures(rain) catch UnknownRegion(e) {
    fail Failure.bad_input("{options.samples} has no region {e.region}, which hop {e.hop} is in")
  }

  assessment = budget.assess(exposures, planned.budget_s)
  io.write_stdout(report.text(planned, assessment)) catch e {
    fail Failure.lost_output("the report is incomplete: {e}")
  }

  assessment.verdict
}

fn main() -> u8 {
  // Once the report is written, the exit code is 0 if the total is within the budget and 1 if not.
  claim budget.assess.calls.size <= 1
  claim not io.write_stdout returned _ or any budget.assess(_, allowed) returned assessment {
    result == if assessment.total <= allowed { 0 } else { 1 }
  }

  // A route that wasn't assessed and reported is never said to be within its budget, or over it.
  claim if result <= 1 { cli.read<Options> failed _ or io.write_stdout returned _ }

  options = cli.read<Options>("outage-budget") catch e { return cli.report(e) }
  verdict = run(options) catch failure {
    return match failure {
      :bad_input(message) => io.report(2, "outage-budget: {message}")
      :lost_output(message) => io.report(3, "outage-budget: {message}")
    }
  }

  match verdict {
    :within(_) => 0
    :over(_, _) => 1
  }
}
