// The help, and what each option does.
import server/scenarios { CommandResult, run_command }
import ../main { table_rows, with_tool }
import ../report
import ../sale
import ../simulation { Setup }
import ../world { Conditions }

test "help is printed for the command that was given, and exits with 0" with scenarios {
  (arguments, usage) = each(
    ("--help", "[options] COMMAND"),
    ("run --help", "run [options]"),
    ("sweep -h", "sweep [options]"),
  )
  with_tool(() => {
    result = run_command(arguments)
    expect result.exit_code == 0 and result.stderr == ""
    expect result.stdout.starts_with("usage: bids {usage}\n")
    expect result.stdout.contains("\n  --seed N  ") and result.stdout.ends_with("\n  -h, --help\n")
  })
}

test "options that make no sense are refused" with scenarios {
  (arguments, message) = each(
    (
      "run --replicas 4 --down 2",
      "--down must leave a majority of --replicas, or nothing can commit",
    ),
    ("run --jitter=-1ms", "--jitter has to be a length of time, such as 250ms, 30s or 1h30m"),
    ("run --clock-error 61m", "--clock-error: must be from 0s to 1h"),
    ("run --loss 100", "--loss must be 0 to 90"),
    ("run --percentile 0", "--percentile must be 1 to 100"),
    ("run --loss 91", "--loss must be 0 to 90"),
    ("run --bids 1000001", "--bids must be 0 to 1000000"),
    ("run --lots 1000001", "--lots must be 1 to 1000000"),
  )
  with_tool(() => {
    expect run_command(arguments)
      == CommandResult { exit_code: 2, stderr: "bids: {message} (see --help)\n" }
  })
}

// No option has its default or another's value, so one that's dropped or swapped changes the run.
test "every option reaches the simulator, in a run and in a sweep" with scenarios {
  options = "--seed 9 --replicas 5 --down 1 --barns 2 --lots 3 --bids 7 --percentile 40 --loss 15"
    + " --delay 11ms --jitter 6ms --clock-error 4ms"
  conditions = Conditions { delay: 11ms, jitter: 6ms, clock_error: 4ms, loss: 15 }
  setup = Setup { seed: 9, replicas: 5, down: 1, barns: 2, percentile: 40, conditions }
  planned = sale.generate(9, 3, 7, 2)
  run = simulation.run(setup, planned)
  var comparison = report.Comparison()
  comparison.add(conditions, run)
  with_tool(() => {
    expect run_command("run {options}")
      == CommandResult { stdout: report.describe(setup, planned, run) }
    expect run_command("sweep {options}") == CommandResult { stdout: comparison.describe() }
  })
}

test "an option that's left out has the default that the help gives" with scenarios {
  shared_options = "--seed 1 --replicas 3 --down 0 --barns 3 --lots 6 --bids 30 --percentile 95"
  networks = "--delay 5ms --delay 20ms --jitter 0s --jitter 3ms --jitter 20ms"
  clock_errors = "--clock-error 0s --clock-error 2ms --clock-error 20ms --clock-error 200ms"
  with_tool(() => {
    expect run_command("sweep --lots 1 --bids 2")
      == run_command("sweep --lots 1 --bids 2 {networks} {clock_errors}")
    expect run_command("run")
      == run_command("run {shared_options} --loss 0 --delay 20ms --jitter 3ms --clock-error 2ms")
  })
}

test "on a calm network, only --loss sends a bid down the slow path" with scenarios {
  loss = each(0, 30)
  with_tool(() => {
    printed = run_command("run --lots 1 --jitter 0s --clock-error 0s --loss {loss}").stdout
    expect printed.contains("loss {loss}%")
    expect printed.contains("\n0 of 31 took the slow path") == (loss == 0)
  })
}

test "a higher --percentile stamps bids further ahead" with scenarios {
  with_tool(() => {
    var previous = 0.0
    for percentile in [1, 50, 95, 100] {
      printed = run_command("run --lots 1 --barns 0 --percentile {percentile}").stdout
      [[_, _, _, stamp_ahead, _]] = table_rows(printed, "Gateways") else panic("only the ring")
      ms = stamp_ahead.trim_suffix("ms").to_float() else panic("not a time")
      expect ms > previous
      previous = ms
    }
  })
}
