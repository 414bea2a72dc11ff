// Runs a sale on a cluster in simulated time.
import ./cluster { Cluster, Input, Ticket }
import ./estimator { Percentile }
import ./messages { Packet, Replica }
import ./meter { Meter, Run, Step }
import ./sale { Action, Sale }
import ./world { Conditions, Node, World }

pub data Setup {
  seed: Int,
  replicas: Size,
  down: Size,  // This many followers never start.
  barns: Size,
  percentile: Percentile,
  conditions: Conditions,
  has_last_call: Bool = false,
} where 2 * down < replicas

type Event = act(Action) | arrive(Ticket) | alarm(Replica) | tick | step_clock(Node)

data Scheduled { at: Moment, may_release: Bool, sequence: Int, event: Event }

fn is_sooner(a: Scheduled, b: Scheduled) -> Bool {
  (a.at, a.may_release, a.sequence) < (b.at, b.may_release, b.sequence)
}

type Simulation {
  setup: Setup,
  world: World,
  cluster: Cluster,
  meter: Meter,
  now: Moment = Moment.epoch(),
  agenda: Heap<Scheduled> = Heap(),
  next_sequence: Int = 0,
  alarms: Map<Replica, Moment> = Map(),
}

// Runs until every command has committed or been turned away, and every live follower has the
// leader's whole log. A signoff that's later than that can't change anything.
pub fn run(setup: Setup, sale: Sale) -> Run {
  var simulation = Simulation(setup, sale)
  commands = sale.commands().size
  while not simulation.has_settled(commands) { simulation.advance() }
  simulation.meter.finish(simulation.cluster.leader.log)
}

fn Simulation.new(setup: Setup, sale: Sale) -> Simulation {
  reserves = sale.catalog.map(listing => listing.reserve)
  var simulation = Simulation {
    setup,
    world: World(setup.conditions, setup.barns, setup.seed),
    cluster: Cluster(
      setup.replicas - 1,
      setup.barns + 1,
      setup.percentile,
      reserves,
      setup.has_last_call,
    ),
    meter: Meter(setup.barns + 1, setup.live_replicas()),
  }

  for gateway in 0..=setup.barns { simulation.step_clock(:gateway(gateway)) }
  for replica in setup.live_replicas() { simulation.step_clock(:replica(replica)) }

  // The sale opens once the gateways have had time to measure their delays. Its actions are all
  // scheduled now, so each comes before any last call that reaches its barn at the same moment.
  simulation.schedule(0s, :tick)
  warm_up = setup.conditions.tick_interval() * estimator.window
  for action in sale.actions { simulation.schedule(warm_up + action.after, :act(action)) }
  simulation
}

fn Setup.live_followers(self) -> Size { @replicas - 1 - @down }

fn Setup.live_replicas(self) -> List<Replica> {
  [Replica.leader] + List.filled_by(@live_followers(), follower => Replica.follower(follower))
}

fn Simulation.has_settled(self, commands: Size) -> Bool {
  requests = commands - @meter.turned_away.size
  @meter.trips.size == requests
    and @cluster.followers[..@setup.live_followers()].all(it => it.confirmed.size == requests)
}

fn Simulation.schedule(edit self, wait: Duration, event: Event) {
  at = @now + wait
  may_release = @may_release(event, at)
  @agenda.push(Scheduled { at, may_release, sequence: @next_sequence, event }, is_sooner)
  @next_sequence += 1
}

// Whether this event lets a replica release what's due. Such events go last in their microsecond,
// after all that can bring an entry in time. So an entry that just meets its deadline is held
// before any other is released, and takes its place by rank.
fn Simulation.may_release(self, event: Event, at: Moment) -> Bool {
  :arrive(ticket) = event else return event is :alarm(_)
  match @cluster.in_flight[ticket] {
    :to_gateway(_, _) => false
    :to_leader(:submit(entry)) | :to_follower(_, :submit(entry)) =>
      entry.deadline < at - @setup.conditions.clock_error  // It's late by any clock.
    else => true
  }
}

fn Simulation.advance(edit self) {
  next = @agenda.pop(is_sooner) else panic("a tick is always scheduled")
  @now = next.at
  match next.event {
    :act(action) => @act(action)
    :arrive(ticket) => @arrive(ticket, next.may_release)
    :alarm(replica) => {
      // This one is spent, so another may be set for the same microsecond.
      if @alarms.get(replica) == @now { _ = @alarms.swap_remove(replica) }
      @wake(replica)
    }
    :tick => @tick()
    :step_clock(node) => @step_clock(node)
  }
}

fn Simulation.act(edit self, action: Action) {
  gateway = action.gateway
  @step(:gateway(gateway), match action.deed {
    :bid(bid) => :bid(gateway, bid)
    :hammer(lot) => :hammer(gateway, lot)
    :sign_off => :sign_off(gateway)
  })
}

fn Simulation.arrive(edit self, ticket: Ticket, may_release: Bool) {
  node = destination(@cluster.in_flight[ticket])
  @step(node, :deliver(ticket))
  @cluster.discard(ticket)
  :replica(replica) = node else return
  if may_release { @wake(replica) } else { @set_alarm(replica) }
}

// Lets a replica release what's due. An alarm that's out of date is harmless, since the replica
// reads its clock again.
fn Simulation.wake(edit self, replica: Replica) {
  @step(:replica(replica), :release(replica))
  @set_alarm(replica)
}

// Sets an alarm for when the replica's clock will reach its next deadline, or for now if it has.
fn Simulation.set_alarm(edit self, replica: Replica) {
  deadline = @cluster.next_deadline(replica) else return
  wait = max(deadline - @world.clock(:replica(replica), @now), 0s)
  if @alarms.put(replica, @now + wait) != @now + wait { @schedule(wait, :alarm(replica)) }
}

// Ticks come from steady timers, which a step of the clock doesn't move.
fn Simulation.tick(edit self) {
  @step(:replica(:leader), :tick_leader)
  for gateway in 0..=@setup.barns { @step(:gateway(gateway), :tick_gateway(gateway)) }
  @schedule(@setup.conditions.tick_interval(), :tick)
}

fn Simulation.step_clock(edit self, node: Node) {
  @schedule(@world.step_clock(node), :step_clock(node))
  if node is :replica(replica) { @set_alarm(replica) }
}

// Every step of every node goes through here, and so is measured.
fn Simulation.step(edit self, node: Node, input: Input) {
  clock = @world.clock(node, @now)
  sent = @cluster.step(input, clock)
  @meter.record(Step { node, input, now: @now, clock, sent }, @cluster)
  @transmit(node, sent)
}

fn Simulation.transmit(edit self, from: Node, tickets: [Ticket]) {
  for ticket in tickets {
    to = destination(@cluster.in_flight[ticket])
    is_down = to is :replica(:follower(follower)) and follower >= @setup.live_followers()
    if not is_down and @world.transit(from, to) is some(wait) {
      @schedule(wait, :arrive(ticket))
    } else {
      @cluster.discard(ticket)
    }
  }
}

fn destination(packet: Packet) -> Node {
  match packet {
    :to_leader(_) => :replica(:leader)
    :to_follower(follower, _) => :replica(:follower(follower))
    :to_gateway(gateway, _) => :gateway(gateway)
  }
}
