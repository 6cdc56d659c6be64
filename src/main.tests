// The command line, and output that can't be written. The other tests of the whole command are in
// the .tests files for report, overlap, plan, warning and refusal.
import server/scenarios { CommandResult, run_command, start_command, write_file }
import ./helpers {
  refused, run_on, samples, three_hops, three_hops_with_upgrades, two_hops, with_tool,
}

fn bad_option(message: Str) -> CommandResult { refused("{message} (see --help)") }

test "a wrong command line doesn't exit as a verdict would" with scenarios {
  with_tool(() => {
    for arguments in ["", "route", "route samples more", "route samples --fast"] {
      ran = run_command(arguments)
      expect ran.exit_code == 2 and ran.stdout.is_empty()
    }
  })
}

test "--max-cost is a whole number from 0 up, and needs --plan" with scenarios {
  with_tool(() => {
    for options in ["--max-cost 5", "--plan --max-cost -1", "--plan --max-cost 1.5"] {
      ran = run_on(options, three_hops_with_upgrades())
      expect ran.exit_code == 2 and ran.stdout.is_empty() and ran.stderr.contains("--max-cost")
    }

    expect run_on("--plan --max-cost 0", three_hops_with_upgrades()).stdout
      .contains("0      450.00          450.00")
    for most in [1300, Int.max_value()] {
      expect run_on("--plan --max-cost {most}", three_hops_with_upgrades())
        == run_on("--plan", three_hops_with_upgrades())
    }
  })
}

test "a second --max-cost is refused, so no plan costs more than either" with scenarios {
  given_twice = bad_option("--max-cost was given twice")
  with_tool(() => {
    for options in [
      "--plan --max-cost 100 --max-cost 1000",
      "--plan --max-cost 1000 --max-cost 100",
      "--plan --max-cost 100 --max-cost 100",
      "--max-cost=100 --plan --max-cost 1000",
    ] {
      expect run_on(options, three_hops_with_upgrades()) == given_twice
    }

    expect run_command("--plan --max-cost 100 route samples --max-cost=1000") == given_twice
  })
}

test "--plan may be given twice" with scenarios {
  with_tool(() => {
    route_json = three_hops_with_upgrades()
    expect run_on("--plan --plan", route_json) == run_on("--plan", route_json)
  })
}

test "an overlap must be a whole number from 0 to 90" with scenarios {
  with_tool(() => {
    for percent in ["91", "-1"] {
      expect run_on("--overlap {percent}", three_hops()) == bad_option("--overlap: must be 0 to 90")
    }

    for percent in ["1.5", "30%", "some"] {
      expect run_on("--overlap {percent}", three_hops())
        == bad_option("--overlap has to be an integer")
    }

    expect run_on("--overlap 99999999999999999999", three_hops())
      == bad_option("--overlap is out of range")
    expect run_command("route samples --overlap")
      == bad_option("--overlap needs a value after it: N")
  })
}

test "a second --overlap is refused, whatever the values are" with scenarios {
  with_tool(() => {
    for options in [
      "--overlap 999 --overlap 10",
      "--overlap 10 --overlap 999",
      "--overlap 10 --overlap 10",
      "--overlap=0 --overlap 30",
    ] {
      expect run_on(options, three_hops()) == bad_option("--overlap was given twice")
    }
  })
}

test "no overlap may be used with --plan" with scenarios {
  with_tool(() => {
    for options in [
      "--plan --overlap 20",
      "--overlap 0 --plan",
      "--plan --max-cost 5 --overlap 9",
    ] {
      expect run_on(options, three_hops())
        == bad_option("--overlap can't be used with --plan, which is for the worst case")
    }
  })
}

test "the help describes --overlap" with scenarios {
  with_tool(() => {
    expect run_command("--help").stdout.contains("--overlap N   take N percent, 0 to 90, off")
  })
}

test "a report that can't be written is an error" with scenarios {
  with_tool(() => {
    write_file("route", two_hops())
    write_file("samples", samples)
    process = start_command("route samples")
    process.close_output()
    expect process.wait_for_exit(1m) == 3
  })
}

test "a plan that can't be written is an error" with scenarios {
  with_tool(() => {
    write_file("route", three_hops_with_upgrades())
    write_file("samples", samples)
    process = start_command("--plan route samples")
    process.close_output()
    expect process.wait_for_exit(1m) == 3
  })
}
