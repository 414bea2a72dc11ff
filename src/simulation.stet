// Runs a sale on a cluster in simulated time, and measures it by the true clock, which no node
// sees.
import ./auction { Bid, Lot }
import ./cluster { Cluster, Input, Ticket }
import ./entry { RequestId }
import ./estimator { Percentile }
import ./messages { Packet, Placement, Replica }
import ./outbox { Receipt }
import ./sale { Action, Sale }
import ./world { Conditions, Node, World }

pub data Setup {
  seed: Int,
  replicas: Size,
  down: Size,  // This many followers never start.
  barns: Size,
  percentile: Percentile,
  conditions: Conditions,
  has_last_call: Bool = false,
} where 2 * down < replicas

// One request, from when it was placed until its gateway knew that it had committed.
pub data Trip { receipt: Receipt, margin: Duration, took: Duration }

// A bid that was placed at a gateway that had stopped, and how long after its lot's hammer.
pub data Refusal { gateway: Size, bid: Bid, after_hammer: Duration }

pub data Run {
  log: List<Placement>,
  trips: List<Trip>,                    // In the order of the log.
  holds: Map<Replica, List<Duration>>,  // How long each live replica held what it released.
  turned_away: List<Refusal>,
  closes: List<Duration>,  // From each hammer until the ring learned the result.
}

type Event = act(Action) | arrive(Ticket) | alarm(Replica) | tick | step_clock(Node)

data Scheduled { at: Moment, may_release: Bool, sequence: Int, event: Event }

fn is_sooner(a: Scheduled, b: Scheduled) -> Bool {
  (a.at, a.may_release, a.sequence) < (b.at, b.may_release, b.sequence)
}

data Departure { true_time: Moment, clock: Moment }

type Simulation {
  setup: Setup,
  world: World,
  cluster: Cluster,
  now: Moment = Moment.epoch(),
  agenda: Heap<Scheduled> = Heap(),
  next_sequence: Int = 0,
  alarms: Map<Replica, Moment> = Map(),
  departures: Map<RequestId, Departure> = Map(),
  arrivals: Map<(Replica, RequestId), Moment> = Map(),
  trips: List<Trip> = [],
  holds: Map<Replica, List<Duration>> = Map(),
  hammers: Map<Lot, Moment> = Map(),
  turned_away: List<Refusal> = [],
  closes: List<Duration> = [],
}

// Runs until every command has committed or been turned away, and every live follower has the
// leader's whole log. A signoff that's later than that can't change anything.
pub fn run(setup: Setup, sale: Sale) -> Run {
  var simulation = Simulation(setup, sale)
  commands = sale.commands().size
  while not simulation.has_settled(commands) { simulation.advance() }
  Run {
    log: simulation.cluster.leader.log,
    trips: simulation.trips.sorted_by(trip => trip.receipt.commit.placement.position),
    holds: simulation.holds,
    turned_away: simulation.turned_away,
    closes: simulation.closes,
  }
}

fn Simulation.new(setup: Setup, sale: Sale) -> Simulation {
  reserves = sale.catalog.map(listing => listing.reserve)
  var simulation = Simulation {
    setup,
    world: World(setup.conditions, setup.barns, setup.seed),
    cluster: Cluster(
      setup.replicas - 1,
      setup.barns + 1,
      setup.percentile,
      reserves,
      setup.has_last_call,
    ),
  }

  for gateway in 0..=setup.barns { simulation.step_clock(:gateway(gateway)) }
  for replica in setup.live_replicas() {
    simulation.step_clock(:replica(replica))
    simulation.holds[replica] = []
  }

  // The sale opens once the gateways have had time to measure their delays. Its actions are all
  // scheduled now, so each comes before any last call that reaches its barn at the same moment.
  simulation.schedule(0s, :tick)
  warm_up = setup.conditions.tick_interval() * estimator.window
  for action in sale.actions { simulation.schedule(warm_up + action.after, :act(action)) }
  simulation
}

fn Setup.live_followers(self) -> Size { @replicas - 1 - @down }

fn Setup.live_replicas(self) -> List<Replica> {
  [Replica.leader] + List.filled_by(@live_followers(), follower => Replica.follower(follower))
}

fn Simulation.has_settled(self, commands: Size) -> Bool {
  requests = commands - @turned_away.size
  @trips.size == requests
    and @cluster.followers[..@setup.live_followers()].all(it => it.confirmed.size == requests)
}

fn Simulation.schedule(edit self, wait: Duration, event: Event) {
  at = @now + wait
  may_release = @may_release(event, at)
  @agenda.push(Scheduled { at, may_release, sequence: @next_sequence, event }, is_sooner)
  @next_sequence += 1
}

// Whether this event lets a replica release what's due. Such events go last in their microsecond,
// after all that can bring an entry in time. So an entry that just meets its deadline is held
// before any other is released, and takes its place by rank.
fn Simulation.may_release(self, event: Event, at: Moment) -> Bool {
  :arrive(ticket) = event else return event is :alarm(_)
  match @cluster.in_flight[ticket] {
    :to_gateway(_, _) => false
    :to_leader(:submit(entry)) | :to_follower(_, :submit(entry)) =>
      entry.deadline < at - @setup.conditions.clock_error  // It's late by any clock.
    else => true
  }
}

fn Simulation.advance(edit self) {
  next = @agenda.pop(is_sooner) else panic("a tick is always scheduled")
  @now = next.at
  match next.event {
    :act(action) => @act(action)
    :arrive(ticket) => @arrive(ticket, next.may_release)
    :alarm(replica) => {
      // This one is spent, so another may be set for the same microsecond.
      if @alarms.get(replica) == @now { _ = @alarms.swap_remove(replica) }
      @release_due(replica)
    }
    :tick => @tick()
    :step_clock(node) => @step_clock(node)
  }
}

fn Simulation.act(edit self, action: Action) {
  gateway = action.gateway
  match action.deed {
    :bid(bid) => if not @step_gateway(gateway, :bid(gateway, bid)) {
      @turned_away.push(Refusal { gateway, bid, after_hammer: @now - @hammers[bid.lot] })
    }
    :hammer(lot) => {
      _ = @step_gateway(gateway, :hammer(gateway, lot))
      @hammers[lot] = @now
    }
    :sign_off => @step(:gateway(gateway), :sign_off(gateway))
  }
}

// Returns whether the gateway placed a request. After a last call, a message can make the ring do
// so, and word of a signoff can make it place several.
fn Simulation.step_gateway(edit self, gateway: Size, input: Input) -> Bool {
  before = @cluster.gateways[gateway].outbox.request_count
  @step(:gateway(gateway), input)
  after = @cluster.gateways[gateway].outbox.request_count
  for number in before..after {
    clock = @world.clock(:gateway(gateway), @now)
    @departures[RequestId { gateway, number }] = Departure { true_time: @now, clock }
  }

  after > before
}

fn Simulation.arrive(edit self, ticket: Ticket, may_release: Bool) {
  packet = @cluster.in_flight[ticket]
  match destination(packet) {
    :replica(replica) => {
      if packet is :to_leader(:submit(entry)) | :to_follower(_, :submit(entry)) {
        _ = @arrivals.get_or_insert((replica, entry.id), @now)
      }

      @step(:replica(replica), :deliver(ticket))
      if may_release { @release_due(replica) } else { @set_alarm(replica) }
    }
    :gateway(gateway) => {
      known = @cluster.gateways[gateway].outbox.receipts.size
      _ = @step_gateway(gateway, :deliver(ticket))
      if @cluster.gateways[gateway].outbox.receipts.get(known) is some(receipt) {
        @record_trip(receipt)
      }
    }
  }

  @cluster.discard(ticket)
}

fn Simulation.record_trip(edit self, receipt: Receipt) {
  departure = @departures[receipt.sent.id]
  margin = receipt.sent.deadline - departure.clock
  @trips.push(Trip { receipt, margin, took: @now - departure.true_time })
  if receipt.sent.command is :close(lot) { @closes.push(@now - @hammers[lot]) }
}

// Lets a replica release what's due. An alarm that's out of date is harmless, since the replica
// reads its clock again.
fn Simulation.release_due(edit self, replica: Replica) {
  tickets = @cluster.step(:release(replica), @world.clock(:replica(replica), @now))
  for ticket in tickets {
    if released_request(@cluster.in_flight[ticket]) is some(id) {
      @holds[replica].push(@now - @arrivals[(replica, id)])
    }
  }

  @transmit(:replica(replica), tickets)
  @set_alarm(replica)
}

// Sets an alarm for when the replica's clock will reach its next deadline, or for now if it has.
fn Simulation.set_alarm(edit self, replica: Replica) {
  deadline = @cluster.next_deadline(replica) else return
  wait = max(deadline - @world.clock(:replica(replica), @now), 0s)
  if @alarms.put(replica, @now + wait) != @now + wait { @schedule(wait, :alarm(replica)) }
}

// Ticks come from steady timers, which a step of the clock doesn't move.
fn Simulation.tick(edit self) {
  @step(:replica(:leader), :tick_leader)
  for gateway in 0..=@setup.barns { @step(:gateway(gateway), :tick_gateway(gateway)) }
  @schedule(@setup.conditions.tick_interval(), :tick)
}

fn Simulation.step_clock(edit self, node: Node) {
  @schedule(@world.step_clock(node), :step_clock(node))
  if node is :replica(replica) { @set_alarm(replica) }
}

fn Simulation.step(edit self, node: Node, input: Input) {
  @transmit(node, @cluster.step(input, @world.clock(node, @now)))
}

fn Simulation.transmit(edit self, from: Node, tickets: [Ticket]) {
  for ticket in tickets {
    to = destination(@cluster.in_flight[ticket])
    is_down = to is :replica(:follower(follower)) and follower >= @setup.live_followers()
    if not is_down and @world.transit(from, to) is some(wait) {
      @schedule(wait, :arrive(ticket))
    } else {
      @cluster.discard(ticket)
    }
  }
}

fn destination(packet: Packet) -> Node {
  match packet {
    :to_leader(_) => :replica(:leader)
    :to_follower(follower, _) => :replica(:follower(follower))
    :to_gateway(gateway, _) => :gateway(gateway)
  }
}

fn released_request(packet: Packet) -> RequestId? {
  match packet {
    :to_gateway(_, :ordered(placement)) => placement.entry.id
    :to_gateway(_, :released(vote)) => vote.id
    else => none
  }
}
