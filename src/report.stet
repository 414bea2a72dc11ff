// Turns a run into text for people.
import unicode { format_table }
import ./auction { Best, Command, Outcome }
import ./messages { Replica, ring }
import ./meter { Run, Trip }
import ./quorum
import ./sale { Sale }
import ./simulation { Setup }
import ./world { Conditions }

pub fn describe(setup: Setup, sale: Sale, run: Run) -> Text {
  var sections: List<Text> = [
    heading(setup),
    "Winners\n" + winners(setup, sale, run),
    "Slow path\n" + slow_path(run),
    "Time spent holding\n" + holding(run),
    "Gateways\n" + gateways(setup, run),
  ]
  if setup.has_last_call { sections.push("Last call\n" + last_call(run)) }
  sections.join("\n")
}

fn heading(setup: Setup) -> Text {
  Conditions { delay, jitter, clock_error, loss } = setup.conditions
  "Seed {setup.seed}: {setup.replicas.with_noun("replica", "replicas")}, {setup.down} down. "
    + "A quick commit needs {quorum.quick_quorum(setup.replicas)}, "
    + "and a slow one {quorum.majority(setup.replicas)}.\n"
    + "Delay {delay}, jitter {jitter}, clock error {clock_error}, loss {loss}%.\n"
}

// Each winner is the one that the ring was told of when the lot's closing entry committed.
pub fn winners(setup: Setup, sale: Sale, run: Run) -> Text {
  var rows: List<List<Text>> = [["lot", "stock", "reserve", "price", "buyer", "missed the close"]]
  if setup.has_last_call { rows[0].push("turned away") }
  var missed = List.filled(sale.catalog.size, 0), turned_away = List.filled(sale.catalog.size, 0)
  for refusal in run.turned_away { turned_away[refusal.bid.lot] += 1 }
  for placement in run.log {
    if placement.entry.command is :bid(bid) and placement.outcome is :after_close {
      missed[bid.lot] += 1
    }
  }

  for trip in run.trips {
    placement = trip.receipt.commit.placement
    (:close(lot), :closed(winner)) = (placement.entry.command, placement.outcome) else continue
    listing = sale.catalog[lot]
    (price, buyer) = if winner is some(best) {
      (money(best.bid.dollars), describe_buyer(best))
    } else {
      ("-", "not sold")
    }

    var row: List<Text> = [
      "{lot + 1}",
      listing.title,
      money(listing.reserve),
      price,
      buyer,
      "{missed[lot]}",
    ]
    if setup.has_last_call { row.push("{turned_away[lot]}") }
    rows.push(row)
  }

  format_table(rows, [:right, :left, :right, :right, :left, :right, :right])
}

fn describe_buyer(best: Best) -> Text {
  "paddle {best.bid.paddle}, {gateway_name(best.id.gateway)}"
}

fn slow_path(run: Run) -> Text {
  var rows: List<List<Text>> = [["entry", "from", "request", "result", "took", "why"]]
  for trip in run.trips {
    setback = trip.receipt.setback() else continue
    rows.push(trip_cells(trip) + [setback.description])
  }

  slow = rows.size - 1
  summary = "{slow} of {run.trips.size} took the slow path.\n"
  if slow == 0 { return summary }
  format_table(rows, [:right, :left, :left, :left, :right]) + summary
}

pub fn committed_order(run: Run) -> Text {
  var rows: List<List<Text>> = [["entry", "from", "request", "result", "took", "path"]]
  for trip in run.trips {
    rows.push(trip_cells(trip) + [trip.receipt.commit.route.name])
  }

  "Committed order\n" + format_table(rows, [:right, :left, :left, :left, :right])
}

fn trip_cells(trip: Trip) -> List<Text> {
  placement = trip.receipt.commit.placement
  [
    "{placement.position + 1}",
    gateway_name(placement.entry.id.gateway),
    describe_command(placement.entry.command),
    describe_outcome(placement.outcome),
    milliseconds(trip.took.micros()),
  ]
}

fn holding(run: Run) -> Text {
  var rows: List<List<Text>> = [["replica", "released", "mean", "longest", "total"]]
  for replica, holds in run.holds {
    rows.push([
      replica_name(replica),
      "{holds.size}",
      mean(holds),
      longest(holds),
      milliseconds(total_micros(holds)),
    ])
  }

  format_table(rows, [:left, :right, :right, :right, :right])
}

fn gateways(setup: Setup, run: Run) -> Text {
  var rows: List<List<Text>> = [["gateway", "quick", "slow", "mean stamp ahead", "mean commit"]]
  var by_gateway = List.filled(setup.barns + 1, List<read Trip>())
  for trip in run.trips { by_gateway[trip.receipt.sent.id.gateway].push(trip) }
  for gateway, trips in by_gateway {
    rows.push([
      gateway_name(gateway),
      "{trips.count(trip => trip.receipt.commit.route == :quick)}",
      "{trips.count(trip => trip.receipt.commit.route == :slow)}",
      mean(trips.map(trip => trip.margin)),
      mean(trips.map(trip => trip.took)),
    ])
  }

  format_table(rows, [:left, :right, :right, :right, :right])
}

fn last_call(run: Run) -> Text {
  summary = "{run.turned_away.size.with_noun("bid was", "bids were")} turned away.\n"
    + "From a hammer until the ring learned the result: "
    + "mean {mean(run.closes)}, longest {longest(run.closes)}.\n"
  if run.turned_away.is_empty() { return summary }

  var rows: List<List<Text>> = [["from", "turned away", "after the hammer"]]
  for refusal in run.turned_away {
    rows.push([
      gateway_name(refusal.gateway),
      describe_command(:bid(refusal.bid)),
      milliseconds(refusal.after_hammer.micros()),
    ])
  }

  format_table(rows, [:left, :left, :right]) + summary
}

// A table with a row for each run of a sweep.
pub type Comparison { has_last_call: Bool, rows: List<List<Text>> = [] }

pub fn Comparison.new(has_last_call: Bool = false) -> Comparison { Comparison { has_last_call } }

pub fn Comparison.add(edit self, conditions: Conditions, run: Run) {
  var row: List<Text> = [
    "{conditions.delay}",
    "{conditions.jitter}",
    "{conditions.clock_error}",
    "{run.trips.count(trip => trip.receipt.commit.route == :quick)}",
    "{run.trips.count(trip => trip.receipt.commit.route == :slow)}",
    "{run.trips.count(trip => trip.receipt.was_restamped())}",
    "{run.log.count(placement => placement.outcome is :after_close)}",
    mean(run.holds.values().flat_map(holds => holds)),
    mean(run.trips.map(trip => trip.took)),
  ]
  if @has_last_call { row.push(mean(run.closes)) }
  @rows.push(row)
}

pub fn Comparison.describe(self) -> Text {
  var header: List<Text> = [
    "delay", "jitter", "clock error", "quick", "slow", "restamped", "missed the close", "mean hold",
    "mean commit",
  ]
  if @has_last_call { header.push("mean close") }
  format_table([header] + @rows, List.filled(header.size, unicode.Align.right))
}

fn describe_command(command: Command) -> Text {
  match command {
    :bid(bid) => "paddle {bid.paddle} bids {money(bid.dollars)} on lot {bid.lot + 1}"
    :close(lot) => "close lot {lot + 1}"
  }
}

fn describe_outcome(outcome: Outcome) -> Text {
  match outcome {
    :leading => "leading"
    :outbid => "outbid"
    :below_reserve => "below reserve"
    :after_close => "missed the close"
    :unknown_lot => "no such lot"
    :closed(some(_)) => "sold"
    :closed(none) => "not sold"
  }
}

fn gateway_name(gateway: Size) -> Text {
  if gateway == ring { "ring" } else { "barn {gateway}" }
}

fn replica_name(replica: Replica) -> Text {
  match replica {
    :leader => "leader"
    :follower(follower) => "follower {follower + 1}"
  }
}

fn money(dollars: Int) -> Text { "${dollars.with_commas()}" }

fn milliseconds(micros: i128) -> Text { "{(F64(micros) / 1000.0).to_fixed(1)}ms" }

// This isn't a Duration, which would clamp.
fn total_micros(spans: [Duration]) -> i128 {
  // No time is lost from a total, however many long waits go into it.
  claim result == spans.sum(span => span.micros())
  claim never panics

  spans.sum(span => i128(span.micros()))
}

fn mean(spans: [Duration]) -> Text {
  if spans.is_empty() { "-" } else { milliseconds(total_micros(spans) / spans.size) }
}

fn longest(spans: [Duration]) -> Text {
  spans.max().map(span => milliseconds(span.micros())) else "-"
}

expect mean([1ms, 2ms, 6300us]) == "3.1ms" and mean([]) == "-"
expect longest([1ms, 2s, 6ms]) == "2000.0ms" and longest([]) == "-"

// With 90% loss and every time set to an hour, a commit takes this long.
test "a mean is right however many long waits go into it" {
  count = each(10_000, 100_000)
  expect mean(List.filled(count, 60_000h)) == "216000000000.0ms"
}
