// An adversary drives the cluster: it reorders, repeats and loses packets, and makes up a clock
// reading for every step. The checks compare whole logs, and don't rely on the nodes' digests.
import random
import ./auction { Command }
import ./entry { Entry, RequestId }
import ./messages { ring }
import ./samples { at_ms, stamped }

table Shape | replicas: Size | quick: Size | slow: Size {
  three     | 3              | 3           | 2
  four      | 4              | 3           | 3
  five      | 5              | 4           | 3
}

const reserves: List<Dollars> = [2, 4]

// Lot 2 isn't in the catalog, and with so few amounts there are many ties.
fn any_command(edit rng: random.Rng) -> Command {
  lot = rng.below(3)
  if rng.chance(0.15) { return :close(lot) }
  :bid(Bid { lot, paddle: rng.below(100), dollars: rng.below(7) })
}

// The input that has a gateway place this command, at once unless a last call stands in the way.
fn input_for(gateway: Size, command: Command) -> Input {
  match command {
    :bid(bid) => :bid(gateway, bid)
    :close(lot) => :hammer(gateway, lot)
  }
}

fn Cluster.replicas(self) -> List<Replica> {
  [Replica.leader] + List.filled_by(@followers.size, number => Replica.follower(number))
}

fn Cluster.order(self) -> List<Entry> { @leader.log.map(placement => placement.entry) }

fn Cluster.receipts(self) -> List<Receipt> {
  @gateways.flat_map(gateway => gateway.outbox.receipts)
}

fn Follower.whole_log(self) -> List<Entry> { @confirmed + @tentative.into_list() }

fn starts_with(log: [Entry], prefix: [Entry]) -> Bool { log.first_items(prefix.size) == prefix }

// Every commit so far is backed by a quorum that really has the leader's log up to it.
fn check_quorums(cluster: Cluster, shape: Shape) {
  order = cluster.order()
  logs = cluster.followers.map(follower => follower.whole_log())
  for log in logs + [order] {
    for at in 1..log.size { expect log[at - 1].rank() < log[at].rank() }
  }

  for receipt in cluster.receipts() {
    prefix = order[..receipt.commit.placement.position + 1]
    match receipt.commit.route {
      :quick => expect 1 + logs.count(log => starts_with(log, prefix)) >= shape.quick
      :slow =>
        expect 1 + cluster.followers.count(it => starts_with(it.confirmed, prefix)) >= shape.slow
    }
  }
}

// The network starts to work, and the clocks pass every deadline.
fn heal(edit cluster: Cluster) {
  for round in 1..=6 {
    now = Moment.epoch() + round * 1h
    _ = cluster.step(:tick_leader, now)
    for gateway in 0..cluster.gateways.size { _ = cluster.step(:tick_gateway(gateway), now) }
    for replica in cluster.replicas() { _ = cluster.step(:release(replica), now) }
    while cluster.in_flight.keys().first() is some(ticket) {
      _ = cluster.step(:deliver(ticket), now)
      cluster.discard(ticket)
    }
  }
}

// The winning bid, from the words of SPEC.md and NOTES.md alone.
fn model_winner(order: [Entry], lot: Size) -> Bid? {
  var valid = List<(RequestId, Bid)>()
  for entry in order {
    if entry.command == :close(lot) { break }
    if entry.command is :bid(bid) and bid.lot == lot and bid.dollars >= reserves[lot] {
      valid.push((entry.id, bid))
    }
  }

  highest = try valid.map(((_, bid)) => bid.dollars).max()
  equals = valid.filter(((_, bid)) => bid.dollars == highest)
  gateway = equals[0].0.gateway
  equals.filter(((id, _)) => id.gateway == gateway).min_by(((id, _)) => id.number).map(it => it.1)
}

// Takes one step of the adversary's choice, or returns a command to place and its gateway.
fn meddle(edit cluster: Cluster, edit rng: random.Rng, now: Moment) -> (Size, Command)? {
  gateway = rng.below(cluster.gateways.size)
  replicas = cluster.replicas()
  match rng.below(100) {
    0..=3 => return (gateway, any_command(edit rng))
    4 => _ = cluster.step(:tick_gateway(gateway), now)
    5 => _ = cluster.step(:tick_leader, now)
    6..=29 => _ = cluster.step(:release(replicas[rng.below(replicas.size)]), now)
    else => {
      ticket = try rng.choice(cluster.in_flight.keys())
      if rng.chance(0.95) { _ = cluster.step(:deliver(ticket), now) }
      if rng.chance(0.9) { cluster.discard(ticket) }
    }
  }

  none
}

// Returns the receipts from before the network healed.
fn run_adversary(seed: Int, shape: Shape) -> List<Receipt> {
  var rng = random.new(seed), cluster = Cluster(shape.replicas - 1, 2, 95, reserves)
  var placed: List<List<Command>> = [[], []]
  clock_error = rng.choice([0, 5, 500]) else panic("there are choices")
  for ms in 0..500 {
    now = Moment.from_ms(ms + rng.between(-clock_error, clock_error))
    if meddle(edit cluster, edit rng, now) is some((gateway, command)) {
      placed[gateway].push(command)
      _ = cluster.step(input_for(gateway, command), now)
    }

    check_quorums(cluster, shape)
  }

  (early_receipts, early_order) = (cluster.receipts(), cluster.order())
  heal(edit cluster)
  check_quorums(cluster, shape)
  expect starts_with(cluster.order(), early_order)
  check_settled(cluster, placed)
  early_receipts
}

// Each request has committed once, as it was placed, and every replica has the same log.
fn check_settled(cluster: Cluster, placed: [List<Command>]) {
  order = cluster.order()
  expect order.size == placed.sum(commands => commands.size)
  for follower in cluster.followers { expect follower.whole_log() == order }
  for number, gateway in cluster.gateways {
    committed = gateway.outbox.receipts.map(receipt => receipt.commit.placement.entry)
    expect committed.sorted_by(entry => entry.id.number).map(it => it.command) == placed[number]
  }

  for receipt in cluster.receipts() {
    placement = receipt.commit.placement
    expect order[placement.position] == placement.entry and placement.entry.id == receipt.sent.id
    if placement.entry.command is :close(lot) and lot < reserves.size {
      expect placement.outcome is :closed(winner) and winner?.bid == model_winner(order, lot)
    }
  }
}

test "whatever the network and the clocks do, commits are safe and complete" (
  seed: Int,
  shape: Shape,
) {
  _ = run_adversary(seed, shape)
}

test "the adversary reaches quick commits, and each kind of slow one" {
  shape = each(Shape.all)
  var seen = List<Receipt>()
  for seed in 0..20 { seen.append(run_adversary(seed, shape)) }
  expect Set.of(seen.map(receipt => receipt.setback())).size == 4
}

// Returns how many lots closed before the network healed, and how many bids were turned away.
// Each barn in `signoffs` signs off at the step that it gives.
fn run_last_calls(seed: Int, shape: Shape, signoffs: Map<Size, Int> = Map()) -> (Int, Int) {
  var rng = random.new(seed), cluster = Cluster(shape.replicas - 1, 3, 95, reserves, true)
  var taken: List<List<Command>> = [[], [], []], hammered = Set<Size>(), turned_away = 0
  clock_error = rng.choice([0, 5, 500]) else panic("there are choices")
  for ms in 0..1500 {
    for barn, at in signoffs {
      if at == ms { _ = cluster.step(:sign_off(barn), at_ms(ms)) }
    }

    now = Moment.from_ms(ms + rng.between(-clock_error, clock_error))
    (gateway, command) = meddle(edit cluster, edit rng, now) else continue
    has_signed_off = signoffs.get(gateway) is some(at) and at <= ms
    match command {
      :close(lot) => {
        hammered.add(lot)
        _ = cluster.step(:hammer(ring, lot), now)
      }
      :bid(bid) => if cluster.step(:bid(gateway, bid), now).is_empty() {
        expect hammered.has(bid.lot) or has_signed_off
        turned_away += 1
      } else {
        expect not (gateway == ring and hammered.has(bid.lot)) and not has_signed_off
        taken[gateway].push(command)
      }
    }
  }

  check_quorums(cluster, shape)
  closed_early = cluster.order().count(entry => entry.command is :close(_))

  // The bids may commit only in the last round of the first.
  for _ in 0..2 { heal(edit cluster) }
  var closed = Set<Size>(), entered: List<List<Entry>> = [[], [], []]
  for entry in cluster.order() {
    match entry.command {
      :close(lot) => expect closed.add(lot)
      :bid(bid) => expect not closed.has(bid.lot)
    }

    entered[entry.id.gateway].push(entry)
  }

  placed = entered.map(entries => entries.sorted_by(it => it.id.number).map(it => it.command))
  expect closed == hammered
  expect placed.map(commands => commands.filter(command => command is :bid(_))) == taken
  check_settled(cluster, placed)
  (closed_early, turned_away)
}

test "with a last call, each lot closes once, after every bid that was taken on it" (
  seed: Int,
  shape: Shape,
) {
  _ = run_last_calls(seed, shape)
}

type Step = Int where 0 <= it < 1500

test "whenever the barns sign off, each lot still closes once, after every bid that was taken" (
  seed: Int,
  shape: Shape,
  first: Step,
  second: Step?,
) {
  var signoffs = Map<Size, Int>()
  signoffs[1] = first
  if second is some(at) { signoffs[2] = at }
  _ = run_last_calls(seed, shape, signoffs)
}

test "the adversary reaches closes that follow a last call, and bids that are turned away" {
  counts = List.filled_by(10, seed => run_last_calls(seed, :three))
  expect counts.sum(it => it.0) >= 10 and counts.sum(it => it.1) >= 10
}

test "nothing commits while the leader is cut off from every follower" {
  var cluster = Cluster(2, 1, 95, reserves)
  _ = cluster.step(:hammer(0, 0), Moment.epoch())
  for round in 1..=6 {
    now = Moment.epoch() + round * 1h
    for input in [Input.tick_gateway(0), :release(:leader)] { _ = cluster.step(input, now) }
    for ticket in cluster.in_flight.keys() {
      if cluster.in_flight[ticket] is not :to_follower(_, _) {
        _ = cluster.step(:deliver(ticket), now)
      }
    }
  }

  expect cluster.leader.log.size == 1 and cluster.receipts().is_empty()
}

// Each x is a bid that never reaches the followers. The SHA-256 hashes of those entries XOR to
// zero, and any 257 entries have such a subset.
const lost_bids: List<Text> = [
  "x..xxx..x.xxx..x...x..xxxxx..x.x...x..x..xxx.x.x.xxx.xxxxxxx.xx.xxx.x.x.x.xx.x.x.xx.x.",
  "....xxxx....x.xx....xxxxxx.xx...x..x..x.x..xxxx.x.......x...xx....xx..xxxx..x.xx.....x",
  ".xx.xxxx.xxx...x.x.x.xxx...xx.x.x..xxxx.xx..xx..xxx..x.x.x...x.xx..xx..x.x.xxxxx..x.x",
]

test "a lot isn't sold to a bid that only the leader has, even if the lost bids' hashes cancel" {
  marks = lost_bids.join("") + "."
  commands = List.filled_by(257, number => stamped(number, 0).command) + [Command.close(0)]
  var cluster = Cluster(2, 1, 95, reserves)
  for number, command in commands {
    for ticket in cluster.step(input_for(0, command), at_ms(number)) {
      if marks[number] == '.' or cluster.in_flight[ticket] is :to_leader(_) {
        _ = cluster.step(:deliver(ticket), at_ms(number))
      }
    }
  }

  // Every reply arrives, but no repair does.
  for replica in cluster.replicas() {
    for ticket in cluster.step(:release(replica), at_ms(300)) {
      if cluster.in_flight[ticket] is :to_gateway(_, _) {
        _ = cluster.step(:deliver(ticket), at_ms(300))
      }
    }
  }

  expect cluster.followers.map(follower => follower.whole_log().size) == [125, 125]
  expect cluster.receipts().map(receipt => receipt.commit.placement.outcome) == []
  heal(edit cluster)
  check_settled(cluster, [commands])
}
