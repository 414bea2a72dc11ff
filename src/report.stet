// Turns a run into text for people.
import ./auction { Best, Command, Lot, Outcome }
import ./columns { Column, lay_out, left, right }
import ./messages { Replica, ring }
import ./meter { Run, Trip }
import ./quorum { Route }
import ./sale { Sale }
import ./simulation { Setup }
import ./world { Conditions }

pub fn describe(setup: Setup, sale: Sale, run: Run) -> Text {
  var sections: List<Text> = [
    heading(setup),
    "Winners\n" + winners(setup, sale, run),
    "Slow path\n" + slow_path(run),
    "Time spent holding\n" + holding(run),
    "Gateways\n" + gateways(setup, run),
  ]
  if setup.has_last_call { sections.push("Last call\n" + last_call(run)) }
  sections.join("\n")
}

fn heading(setup: Setup) -> Text {
  Conditions { delay, jitter, clock_error, loss } = setup.conditions
  "Seed {setup.seed}: {setup.replicas.with_noun("replica", "replicas")}, {setup.down} down. "
    + "A quick commit needs {quorum.quick_quorum(setup.replicas)}, "
    + "and a slow one {quorum.majority(setup.replicas)}.\n"
    + "Delay {delay}, jitter {jitter}, clock error {clock_error}, loss {loss}%.\n"
}

data LotResult { lot: Lot, winner: Best?, missed: Size, turned_away: Size }

// The lots in the order that they closed. Each winner is the one that the ring was told of when the
// lot's closing entry committed.
fn lot_results(sale: Sale, run: Run) -> List<LotResult> {
  var missed = List.filled(sale.catalog.size, Size(0))
  var turned_away = List.filled(sale.catalog.size, Size(0))
  for refusal in run.turned_away { turned_away[refusal.bid.lot] += 1 }
  for placement in run.log {
    if placement.entry.command is :bid(bid) and placement.outcome is :after_close {
      missed[bid.lot] += 1
    }
  }

  var results = List<LotResult>()
  for trip in run.trips {
    placement = trip.receipt.commit.placement
    (:close(lot), :closed(winner)) = (placement.entry.command, placement.outcome) else continue
    results.push(LotResult { lot, winner, missed: missed[lot], turned_away: turned_away[lot] })
  }

  results
}

pub fn winners(setup: Setup, sale: Sale, run: Run) -> Text {
  lots = lot_results(sale, run)
  var columns: List<Column> = [
    right("lot", lots.map(it => "{it.lot + 1}")),
    left("stock", lots.map(it => sale.catalog[it.lot].title)),
    right("reserve", lots.map(it => money(sale.catalog[it.lot].reserve))),
    right("price", lots.map(it => it.winner.map(best => money(best.bid.dollars)) else "-")),
    left("buyer", lots.map(it => it.winner.map(best => describe_buyer(best)) else "not sold")),
    right("missed the close", lots.map(it => "{it.missed}")),
  ]
  if setup.has_last_call {
    columns.push(right("turned away", lots.map(it => "{it.turned_away}")))
  }

  lay_out(columns)
}

fn describe_buyer(best: Best) -> Text {
  "paddle {best.bid.paddle}, {gateway_name(best.id.gateway)}"
}

fn slow_path(run: Run) -> Text {
  var slow = List<read Trip>(), reasons = List<Text>()
  for trip in run.trips {
    setback = trip.receipt.setback() else continue
    slow.push(trip)
    reasons.push(setback.description)
  }

  summary = "{slow.size} of {run.trips.size} took the slow path.\n"
  if slow.is_empty() { return summary }
  trip_table(slow, left("why", reasons)) + summary
}

pub fn committed_order(run: Run) -> Text {
  var trips = List<read Trip>(), paths = List<Text>()
  for trip in run.trips {
    trips.push(trip)
    paths.push(trip.receipt.commit.route.name)
  }

  "Committed order\n" + trip_table(trips, left("path", paths))
}

fn trip_table(trips: [read Trip], take last: Column) -> Text {
  lay_out([
    right("entry", trips.map(it => "{it.receipt.commit.placement.position + 1}")),
    left("from", trips.map(it => gateway_name(it.receipt.commit.placement.entry.id.gateway))),
    left("request", trips.map(it => describe_command(it.receipt.commit.placement.entry.command))),
    left("result", trips.map(it => describe_outcome(it.receipt.commit.placement.outcome))),
    right("took", trips.map(it => milliseconds(it.took.micros()))),
    last,
  ])
}

fn holding(run: Run) -> Text {
  lay_out([
    left("replica", run.holds.map((replica, _) => replica_name(replica))),
    right("released", run.holds.map((_, holds) => "{holds.size}")),
    right("mean", run.holds.map((_, holds) => mean(holds))),
    right("longest", run.holds.map((_, holds) => longest(holds))),
    right("total", run.holds.map((_, holds) => milliseconds(total_micros(holds)))),
  ])
}

data Paths { quick: Size, slow: Size }

fn count_paths(routes: [Route]) -> Paths {
  Paths { quick: routes.count(it => it == :quick), slow: routes.count(it => it == :slow) }
}

fn path_columns(counts: [Paths]) -> List<Column> {
  [right("quick", counts.map(it => "{it.quick}")), right("slow", counts.map(it => "{it.slow}"))]
}

fn gateways(setup: Setup, run: Run) -> Text {
  var by_gateway = List.filled(setup.barns + 1, List<read Trip>())
  for trip in run.trips { by_gateway[trip.receipt.sent.id.gateway].push(trip) }
  paths = by_gateway.map(trips => count_paths(trips.map(it => it.receipt.commit.route)))
  var columns: List<Column> = [
    left("gateway", List.filled_by(by_gateway.size, gateway => gateway_name(gateway))),
  ]
  columns += path_columns(paths) + [
    right("mean stamp ahead", by_gateway.map(trips => mean(trips.map(it => it.margin)))),
    right("mean commit", by_gateway.map(trips => mean(trips.map(it => it.took)))),
  ]
  lay_out(columns)
}

fn last_call(run: Run) -> Text {
  summary = "{run.turned_away.size.with_noun("bid was", "bids were")} turned away.\n"
    + "From a hammer until the ring learned the result: "
    + "mean {mean(run.closes)}, longest {longest(run.closes)}.\n"
  if run.turned_away.is_empty() { return summary }

  lay_out([
    left("from", run.turned_away.map(it => gateway_name(it.gateway))),
    left("turned away", run.turned_away.map(it => describe_command(:bid(it.bid)))),
    right("after the hammer", run.turned_away.map(it => milliseconds(it.after_hammer.micros()))),
  ]) + summary
}

// What a sweep keeps of one run.
data Summary {
  conditions: Conditions,
  paths: Paths,
  restamped: Size,
  missed: Size,
  mean_hold: Text,
  mean_commit: Text,
  mean_close: Text,
}

// A table with a row for each run of a sweep.
pub type Comparison { has_last_call: Bool, runs: List<Summary> = [] }

pub fn Comparison.new(has_last_call: Bool = false) -> Comparison { Comparison { has_last_call } }

pub fn Comparison.add(edit self, conditions: Conditions, run: Run) {
  @runs.push(Summary {
    conditions,
    paths: count_paths(run.trips.map(trip => trip.receipt.commit.route)),
    restamped: run.trips.count(trip => trip.receipt.was_restamped()),
    missed: run.log.count(placement => placement.outcome is :after_close),
    mean_hold: mean(run.holds.values().flat_map(holds => holds)),
    mean_commit: mean(run.trips.map(trip => trip.took)),
    mean_close: mean(run.closes),
  })
}

pub fn Comparison.describe(self) -> Text {
  var columns: List<Column> = [
    right("delay", @runs.map(it => "{it.conditions.delay}")),
    right("jitter", @runs.map(it => "{it.conditions.jitter}")),
    right("clock error", @runs.map(it => "{it.conditions.clock_error}")),
  ]
  columns += path_columns(@runs.map(it => it.paths)) + [
    right("restamped", @runs.map(it => "{it.restamped}")),
    right("missed the close", @runs.map(it => "{it.missed}")),
    right("mean hold", @runs.map(it => it.mean_hold)),
    right("mean commit", @runs.map(it => it.mean_commit)),
  ]
  if @has_last_call {
    columns.push(right("mean close", @runs.map(it => it.mean_close)))
  }

  lay_out(columns)
}

fn describe_command(command: Command) -> Text {
  match command {
    :bid(bid) => "paddle {bid.paddle} bids {money(bid.dollars)} on lot {bid.lot + 1}"
    :close(lot) => "close lot {lot + 1}"
  }
}

fn describe_outcome(outcome: Outcome) -> Text {
  match outcome {
    :leading => "leading"
    :outbid => "outbid"
    :below_reserve => "below reserve"
    :after_close => "missed the close"
    :unknown_lot => "no such lot"
    :closed(some(_)) => "sold"
    :closed(none) => "not sold"
  }
}

fn gateway_name(gateway: Size) -> Text {
  if gateway == ring { "ring" } else { "barn {gateway}" }
}

fn replica_name(replica: Replica) -> Text {
  match replica {
    :leader => "leader"
    :follower(follower) => "follower {follower + 1}"
  }
}

fn money(dollars: Int) -> Text { "${dollars.with_commas()}" }

fn milliseconds(micros: i128) -> Text { "{(F64(micros) / 1000.0).to_fixed(1)}ms" }

// This isn't a Duration, which would clamp.
fn total_micros(spans: [Duration]) -> i128 {
  // No time is lost from a total, however many long waits go into it.
  claim result == spans.sum(span => span.micros())
  claim never panics

  spans.sum(span => i128(span.micros()))
}

fn mean(spans: [Duration]) -> Text {
  if spans.is_empty() { "-" } else { milliseconds(total_micros(spans) / spans.size) }
}

fn longest(spans: [Duration]) -> Text {
  spans.max().map(span => milliseconds(span.micros())) else "-"
}

expect mean([1ms, 2ms, 6300us]) == "3.1ms" and mean([]) == "-"
expect longest([1ms, 2s, 6ms]) == "2000.0ms" and longest([]) == "-"

// With 90% loss and every time set to an hour, a commit takes this long.
test "a mean is right however many long waits go into it" {
  count = each(10_000, 100_000)
  expect mean(List.filled(count, 60_000h)) == "216000000000.0ms"
}
