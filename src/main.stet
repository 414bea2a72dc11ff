// The command line: reads the options, runs the simulator and prints its report.
import cli
import io
import ./estimator { Percentile }
import ./report
import ./sale
import ./sale_file
import ./simulation { Setup }
import ./world { Conditions, LossPercent, Span }

type Count = Int where 0 <= it <= 1_000_000
type PositiveCount = Int where 1 <= it <= 1_000_000

// Simulates a livestock auction whose replicas hold each bid until its deadline.
data Options {
  seed: Int = 1,                // the same seed gives the same run
  replicas: PositiveCount = 3,  // replicas, counting the leader
  down: Count = 0,              // followers that never start
  barns: Count = 3,             // remote gateways, beside the ring's
  lots: PositiveCount = 6,      // lots in the sale
  bids: Count = 30,             // bids on each lot
  percentile: Percentile = 95,  // of recent delays, that a deadline allows for
  loss: LossPercent = 0,        // percent of packets that are lost
  sale: cli.File?,              // a real sale's record, to replay in place of --lots and --bids
  last_call: Bool,              // close a lot only once every barn's bids on it have committed
  command: Command,
} where 2 * down < replicas, "--down must leave a majority of --replicas, or nothing can commit"

type Command =
  | run(RunOptions)      // print one sale's winners, slow-path bids and time spent holding
  | sweep(SweepOptions)  // compare the same sale across delays and clock errors

data RunOptions {
  delay: Span = 20ms,       // the least one-way delay between replicas
  jitter: Span = 3ms,       // the mean extra delay of a packet
  clock_error: Span = 2ms,  // the most that a clock is ahead or behind
  log: Bool,                // also print the whole committed order
  winners: Bool,            // print only the table of winners
}

// Each of these may be given several times, and every combination is run.
data SweepOptions {
  delay: List<Span> = [5ms, 20ms],  // a delay to try, in place of 5ms and 20ms
  jitter: List<Span> = [0s, 3ms, 20ms],  // a jitter to try, in place of 0s, 3ms and 20ms
  clock_error: List<Span> = [0s, 2ms, 20ms, 200ms],  // a clock error, in place of 0s to 200ms
}

Options is cli.Cli { command as "COMMAND" }

fn Options.setup(self, delay: Span, jitter: Span, clock_error: Span) -> Setup {
  Setup {
    seed: @seed,
    replicas: @replicas,
    down: @down,
    barns: @barns,
    percentile: @percentile,
    conditions: Conditions { delay, jitter, clock_error, loss: @loss },
    has_last_call: @last_call,
  }
}

fn Options.planned_sale(self) -> sale.Sale {
  file = @sale else return sale.generate(@seed, @lots, @bids, @barns)
  sale_file.parse(io.read(file.path()), @barns)
}

fn output(options: Options, planned: sale.Sale) -> Text {
  match options.command {
    :run(chosen) => {
      setup = options.setup(chosen.delay, chosen.jitter, chosen.clock_error)
      run = simulation.run(setup, planned)
      if chosen.winners { return report.winners(setup, planned, run) }
      summary = report.describe(setup, planned, run)
      if chosen.log { summary + "\n" + report.committed_order(run) } else { summary }
    }
    :sweep(chosen) => sweep(options, chosen, planned)
  }
}

fn sweep(options: Options, chosen: SweepOptions, planned: sale.Sale) -> Text {
  var comparison = report.Comparison(options.last_call)
  for delay in chosen.delay {
    for jitter in chosen.jitter {
      for clock_error in chosen.clock_error {
        setup = options.setup(delay, jitter, clock_error)
        comparison.add(setup.conditions, simulation.run(setup, planned))
      }
    }
  }

  comparison.describe()
}

fn main() -> u8 {
  // Lost output exits with 3. All of it goes through the one call that can tell, so the library
  // that reads the options is never left to print the help.
  claim if io.write_stdout failed { result == 3 }
  claim if result == 0 { io.write_stdout returned _ }
  claim never uses Stdout except [io.write_stdout, cli.read, cli.report]
  claim before cli.read<Options>(prints_help: prints) { not prints }
  claim before cli.report(e) { e.reason != :help }

  options = cli.read<Options>("bids", prints_help: false) catch e {
    if e.reason != :help { return cli.report(e) }
    return print(e.help.map(line => "{line}\n").join(""))
  }

  planned = options.planned_sale() catch e { return io.report(2, "bids: --sale: {e}") }
  print(output(options, planned))
}

// Returns the exit code.
fn print(text: Str) -> u8 {
  io.write_stdout(text) catch e { return io.report(3, "bids: output was lost: {e}") }
  0
}
