import ./sale
import ./simulation

// The leader's log is compared with what was sent, so this doesn't rest on why a commit was slow.
test "each count in a sweep's row is that of its run, for any number of replicas" (seed: Int) {
  conditions = Conditions { delay: 20ms, jitter: 30ms, clock_error: 5ms, loss: 5 }
  setup = Setup { seed, replicas: each(1..=5), down: 0, barns: 2, percentile: 50, conditions }
  run = simulation.run(setup, sale.generate(seed, 1, 12, 2))
  var quick = 0, restamped = 0, missed = 0, is_closed = false
  for at, placement in run.log {
    receipt = run.trips[at].receipt
    if receipt.commit.route == :quick { quick += 1 }
    if placement.entry != receipt.sent { restamped += 1 }
    if is_closed { missed += 1 }
    if placement.entry.command is :close(_) { is_closed = true }
  }

  var comparison = Comparison()
  comparison.add(conditions, run)
  cells = comparison.describe().lines()[1].words().list()
  expect cells[3..7].join(" ") == "{quick} {run.log.size - quick} {restamped} {missed}"
}
