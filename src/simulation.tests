import random
import ./agenda { Event }
import ./auction { Bid, Lot }
import ./messages { Placement }
import ./sale { Listing }
import ./samples { bid_at, calm, commands_in, hammer_at, signoff_at }
import ./outbox

const three = Setup { seed: 1, replicas: 3, down: 0, barns: 2, percentile: 95, conditions: calm }

fn one_lot(actions: [Action]) -> Sale {
  Sale { catalog: [Listing { title: "Angus steer", reserve: 100 }], actions }
}

// The packet that this event delivers.
fn ticket_in(event: Event) -> Ticket? {
  if event is :arrive(_, ticket) | :arrive_and_wake(_, ticket) { ticket } else { none }
}

test "on a calm network, every request is quick, and takes one round trip with no holding" {
  result = run(three, sale.generate(1, 2, 20, 2))
  expect result.trips.size == 42
  for trip in result.trips {
    one_way = [10ms, 20ms, 30ms][trip.receipt.sent.id.gateway]
    expect trip.receipt.setback() is none and trip.margin == one_way and trip.took == one_way * 2
  }

  for _, holds in result.holds { expect holds == List.filled(42, 0s) }
}

test "a bid that's placed before the hammer counts only if its deadline is before it too" {
  hammer = hammer_at(25ms)
  result = run(three, one_lot([bid_at(0ms, 2, 150), bid_at(10ms, 2, 200), hammer]))
  expect result.log.map(placement => placement.outcome)
      is [:leading, :closed(some(winner)), :after_close]
    and winner.bid.dollars == 150
}

test "with jitter, an entry is held from its arrival until its deadline" {
  setup = Setup { ..three, conditions: Conditions { ..calm, jitter: 2ms } }
  result = run(setup, sale.generate(1, 2, 20, 0))
  holds = result.holds[:leader]
  expect holds.size == 42 and holds.count(held => held > 0s) > 35

  // Nothing arrives sooner than the ring's 10 ms.
  for at, trip in result.trips { expect 0s <= holds[at] <= trip.margin - 10ms }
}

test "a hold is timed from an entry's first arrival, however often it's sent again" {
  // The ring's clock is a second fast as it stamps, so it retries at every tick while it waits.
  var simulation = Simulation(three, one_lot([])), copies = 0
  sent = simulation.cluster.step(:hammer(0, 0), Moment.epoch() + 1s)
  simulation.transmit(:gateway(0), sent)
  while simulation.meter.holds.any((_, holds) => holds.is_empty()) {
    if simulation.agenda.queue.peek()?.event is some(event)
        and ticket_in(event) is some(ticket)
        and simulation.cluster.in_flight[ticket] is :to_leader(:submit(_)) {
      copies += 1
    }

    simulation.advance()
  }

  expect copies > 1
  for _, holds in simulation.meter.holds { expect holds == [1s + 1us - 10ms] }
}

test "five replicas stay quick with one down, and take the slow path with two" {
  (down, expected) = each((1, none), (2, some(outbox.Setback.too_few)))
  result = run(Setup { ..three, replicas: 5, down }, sale.generate(1, 1, 10, 2))
  expect result.trips.map(trip => trip.receipt.setback()) == List.filled(11, expected)
  expect result.holds.size == 5 - down
}

test "heavy jitter makes the leader restamp some bids, always to later deadlines" {
  setup = Setup { ..three, percentile: 50, conditions: Conditions { ..calm, jitter: 30ms } }
  trips = run(setup, sale.generate(1, 2, 40, 2)).trips
  expect trips.any(trip => trip.receipt.setback() == :restamped)
  for trip in trips {
    expect trip.receipt.commit.placement.entry.deadline >= trip.receipt.sent.deadline
  }
}

test "the seed changes the network and the clocks, and not only the sale" {
  conditions = each(Conditions { ..calm, jitter: 3ms }, Conditions { ..calm, clock_error: 3ms })
  planned = sale.generate(1, 1, 5, 2)
  runs = [1, 1, 2].map(seed => run(Setup { ..three, seed, conditions }, planned))
  margins = runs.map(result => result.trips.map(trip => trip.margin))
  expect margins[0] == margins[1] and margins[0] != margins[2]
}

// A call takes 20 ms to barn 1 and 30 ms to barn 2, and a request commits in one round trip.
test "a last call waits for the farthest barn, and for the last bid that it takes" {
  hammer = hammer_at(0s)
  (bids, close, refused) = each<(List<Action>, Duration, List<Duration>)>(
    ([], 80ms, []),
    ([bid_at(30ms, 2, 150)], 140ms, []),
    ([bid_at(0s, 0, 150), bid_at(20_001us, 1, 150), bid_at(1m, 2, 150)], 80ms, [0s, 20_001us, 1m]),
  )
  result = run(Setup { ..three, has_last_call: true }, one_lot([hammer] + bids))
  expect result.closes == [close]
  expect result.turned_away.map(refusal => refusal.after_hammer) == refused
  expect result.trips.size == 1 + bids.size - refused.size

  // The closing entry's own trip starts when it's placed.
  expect result.trips.last()?.took == 20ms and result.trips.last()?.margin == 10ms
}

test "with no delay, a barn still takes a bid that's placed as the hammer falls" {
  setup = Setup { ..three, has_last_call: true, conditions: Conditions { ..calm, delay: 0s } }
  hammer = hammer_at(1s)
  result = run(setup, one_lot([hammer, bid_at(1s, 1, 150), bid_at(1s + 1us, 1, 200)]))
  expect result.log.map(placement => placement.outcome) is [:leading, :closed(some(_))]
  expect result.turned_away.map(refusal => refusal.bid.dollars) == [200]
}

table Scale | span: Duration {
  zero      | 0s
  small     | 3ms
  large     | 400ms
  huge      | 30s
}

type Few = Int where 0 <= it <= 3
type Loss = Int where 0 <= it <= 50

data Network { delay: Scale, jitter: Scale, clock_error: Scale, loss: Loss }

fn Network.conditions(self) -> Conditions {
  Conditions {
    delay: @delay.span,
    jitter: @jitter.span,
    clock_error: @clock_error.span,
    loss: @loss,
  }
}

test "under any conditions, everything that's placed commits once, at its place in the log" (
  seed: Int,
  network: Network,
  down: Few,
  spare: Few,
  percentile: Percentile,
) {
  conditions = network.conditions()
  setup = Setup { seed, replicas: 2 * down + 1 + spare, down, barns: 2, percentile, conditions }
  planned = sale.generate(seed, 2, 6, 2)
  result = run(setup, planned)
  expect result.trips.map(trip => trip.receipt.commit.placement) == result.log
  expect result.log.map(placement => "{placement.entry.command}").sorted()
    == commands_in(planned).map(command => "{command}").sorted()
}

// Three lots that overlap, with hammers among the bids. Each bid has a paddle of its own.
fn jumbled_sale(seed: Int, barns: Size, pause: Duration) -> Sale {
  var rng = random.new(seed), actions = List<Action>(), after = 0s
  for lot in 0..3 { actions.push(hammer_at(after, lot)) }

  for paddle in 0..15 {
    (lot, dollars) = (rng.below(3), rng.between(99, 103))
    actions.push(bid_at(after, rng.between(0, barns), dollars, lot, paddle))
  }

  rng.shuffle(edit actions)
  for edit action in actions {
    after += pause * rng.below(3) / 4
    action.after = after
  }

  Sale { catalog: List.filled(3, Listing { title: "Ewe", reserve: 100 }), actions }
}

test "under any conditions, a last call turns away only late bids, and closes after the rest" (
  seed: Int,
  network: Network,
  down: Few,
  barns: Few,
) {
  conditions = network.conditions()
  replicas = 2 * down + 1
  setup = Setup { seed, replicas, down, barns, percentile: 95, conditions, has_last_call: true }
  check_last_calls(setup, jumbled_sale(seed, barns, conditions.delay + conditions.jitter))
}

fn check_last_calls(setup: Setup, planned: Sale) {
  result = run(setup, planned)
  order = result.log.map(placement => placement.entry.command)
  expect result.trips.map(trip => trip.receipt.commit.placement) == result.log
  expect result.closes.size == 3

  var hammered = Set<Size>()
  for action in planned.actions {
    match action.deed {
      :hammer(lot) => {
        hammered.add(lot)
        expect order.count(command => command == :close(lot)) == 1
      }
      :bid(bid) => {
        entered = order.count(command => command == :bid(bid))
        expect entered + result.turned_away.count(refusal => refusal.bid == bid) == 1
        if not hammered.has(bid.lot) { expect entered == 1 }
        if hammered.has(bid.lot) and action.gateway == 0 { expect entered == 0 }
        close = order.find(:close(bid.lot)) else panic("every lot closes")
        expect not order[close..].has(:bid(bid))
      }
      :sign_off => {}
    }
  }
}

// Who would get a lot of a jumbled sale, were it to close after these entries. This goes by the
// sale's own record of who bid first, and not by the numbers that the gateways give.
fn model_winner(planned: Sale, log: [Placement], lot: Lot) -> Bid? {
  var valid = List<(Size, Bid)>()
  for placement in log {
    if placement.entry.command == :close(lot) { break }
    if placement.entry.command is :bid(bid) and bid.lot == lot and bid.dollars >= 100 {
      valid.push((placement.entry.id.gateway, bid))
    }
  }

  highest = try valid.map(((_, bid)) => bid.dollars).max()
  (gateway, _) = try valid.first_where(((_, bid)) => bid.dollars == highest)
  for command in commands_in(planned) {
    if command is :bid(bid) and bid.dollars == highest and valid.has((gateway, bid)) { return bid }
  }

  panic("every entry was placed")
}

test "under any conditions, a gateway's equal bids lead and win in the order that it took them" (
  seed: Int,
  network: Network,
  barns: Few,
  has_last_call: Bool,
) {
  conditions = network.conditions()
  planned = jumbled_sale(seed, barns, conditions.delay + conditions.jitter)
  log = run(Setup { ..three, seed, barns, conditions, has_last_call }, planned).log
  for at, placement in log {
    match placement.entry.command {
      :bid(bid) => expect (placement.outcome == :leading)
        == (model_winner(planned, log[..=at], bid.lot) == bid)
      :close(lot) => expect placement.outcome is :closed(winner)
        and winner?.bid == model_winner(planned, log, lot)
    }
  }
}

// Each of these barns signs off at the very moment of its last bid, which can't have committed.
fn with_signoffs(planned: Sale, barns: Size) -> Sale {
  var actions = planned.actions
  for barn in 1..=barns {
    if actions.find_last_where(action => action.gateway == barn) is some(last) {
      actions.insert(last + 1, signoff_at(actions[last].after, barn))
    } else {
      actions.insert(0, signoff_at(0s, barn))
    }
  }

  Sale { ..planned, actions }
}

test "under any conditions, a signoff loses no bid, and changes nothing without a last call" (
  seed: Int,
  network: Network,
  down: Few,
  leaving: Few,
) {
  conditions = network.conditions()
  setup = Setup { seed, replicas: 2 * down + 1, down, barns: 3, percentile: 95, conditions }
  plain = jumbled_sale(seed, 3, conditions.delay + conditions.jitter)
  planned = with_signoffs(plain, leaving)
  check_last_calls(Setup { ..setup, has_last_call: true }, planned)
  expect run(setup, planned) == run(setup, plain)
}

// Word takes 20 ms from barn 1 and 30 ms from barn 2, and the closing entry then takes 20 ms.
test "a close waits for a barn only until its word arrives, which follows its last commit" {
  hammer = hammer_at(1s)
  (actions, close) = each<(List<Action>, Duration)>(
    ([signoff_at(0s, 1), hammer], 80ms),
    ([signoff_at(0s, 2), hammer], 60ms),
    ([signoff_at(0s, 1), signoff_at(970ms, 2), hammer], 20ms),
    ([signoff_at(0s, 1), signoff_at(971ms, 2), hammer], 21ms),
    ([signoff_at(0s, 1), hammer, signoff_at(1010ms, 2)], 60ms),
    ([signoff_at(0s, 1), hammer, signoff_at(12h, 2)], 80ms),
    ([signoff_at(0s, 1), bid_at(960ms, 2, 150), signoff_at(960ms, 2), hammer], 70ms),
  )
  expect run(Setup { ..three, has_last_call: true }, one_lot(actions)).closes == [close]
}

test "each of the lots that one word closes is timed from its own hammer" {
  actions = [signoff_at(0s, 1), hammer_at(1s, 1), hammer_at(1005ms, 0), signoff_at(1010ms, 2)]
  planned = Sale { catalog: List.filled(2, Listing { title: "Ewe", reserve: 100 }), actions }
  result = run(Setup { ..three, has_last_call: true }, planned)
  expect result.log.map(placement => placement.entry.command) == [:close(1), :close(0)]
  expect result.closes == [60ms, 55ms] and result.trips.map(trip => trip.took) == [20ms, 20ms]
}

test "word that's lost is sent again without a call, so a later hammer closes at once" (seed: Int) {
  setup = Setup { ..three, seed, has_last_call: true, conditions: Conditions { ..calm, loss: 50 } }
  result = run(setup, one_lot([signoff_at(0s, 1), signoff_at(0s, 2), hammer_at(10s)]))
  expect result.closes == result.trips.map(trip => trip.took)
}

// With these delays, a jumbled sale's pauses often make two gateways' deadlines equal.
table Tight | delay: Duration | pause: Duration {
  instant   | 0s              | 4us
  tiny      | 6us             | 4us
  round     | 30ms            | 20ms
}

test "on a steady network, entries are ordered as they were stamped, and all commit quickly" (
  seed: Int,
  tight: Tight,
  barns: Few,
  has_last_call: Bool,
) {
  conditions = Conditions { ..calm, delay: tight.delay }
  setup = Setup { ..three, barns, conditions, has_last_call }
  receipts = run(setup, jumbled_sale(seed, barns, tight.pause)).trips.map(trip => trip.receipt)
  expect receipts.map(it => (it.sent.deadline, it.sent.id.gateway, it.sent.id.number)).is_sorted()
  expect receipts.all(receipt => receipt.commit.route == :quick and not receipt.was_restamped())
}

test "with true clocks, an entry that reaches a replica by its deadline is on time there" (
  seed: Int,
  tight: Tight,
  jitter: Few,
  loss: Loss,
  has_last_call: Bool,
) {
  conditions = Conditions { delay: tight.delay, jitter: jitter * 1us, clock_error: 0s, loss }
  setup = Setup { ..three, seed, barns: 3, percentile: 50, conditions, has_last_call }
  planned = jumbled_sale(seed, 3, tight.pause)
  var simulation = Simulation(setup, planned)
  while not simulation.has_settled() {
    next = simulation.agenda.queue.peek() else panic("a tick is always scheduled")
    if ticket_in(next.event) is some(ticket) { check_on_time(simulation.cluster, ticket, next.at) }
    simulation.advance()
  }

  for trip in simulation.meter.trips {
    sent = trip.receipt.sent
    if trip.receipt.was_restamped() {
      expect simulation.meter.arrivals[(:leader, sent.id)] > sent.deadline
    }
  }
}

// If this packet brings an entry by its deadline, the replica's log has yet to pass it.
fn check_on_time(nodes: Cluster, ticket: Ticket, now: Moment) {
  (entry, passed) = match nodes.in_flight[ticket] {
    :to_leader(:submit(sent)) => (sent, nodes.leader.hold.passed)
    :to_follower(follower, :submit(sent)) => (sent, nodes.followers[follower].hold.passed)
    else => return
  }

  if now <= entry.deadline and passed is some(last) { expect last < entry.rank() }
}

test "no replica sleeps past a deadline, even if its clock jumps, and all end up with one log" (
  seed: Int,
  clock_error: Scale,
) {
  conditions = Conditions { delay: 20ms, jitter: 10ms, clock_error: clock_error.span, loss: 30 }
  setup = Setup { ..three, seed, conditions }
  planned = sale.generate(seed, 2, 4, 2)
  var simulation = Simulation(setup, planned)
  while not simulation.has_settled() {
    simulation.advance()
    next = simulation.agenda.queue.peek() else panic("a tick is always scheduled")
    if next.at == simulation.agenda.now { continue }
    for replica in setup.live_replicas() {
      deadline = simulation.cluster.next_deadline(replica) else continue
      expect deadline >= simulation.world.clock(:replica(replica), next.at)
    }
  }

  order = simulation.cluster.leader.log.map(placement => placement.entry)
  expect simulation.cluster.followers.all(follower => follower.confirmed == order)

  // A packet is kept only while it's on its way.
  expect simulation.cluster.in_flight.size
    == simulation.agenda.queue.unordered().count(it => ticket_in(it.event) is not none)
}
