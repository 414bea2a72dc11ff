// Runs a sale on a cluster in simulated time.
import ./agenda { Agenda }
import ./cluster { Cluster, Input, Ticket }
import ./estimator { Percentile }
import ./messages { Packet, Replica }
import ./meter { Meter, Run, Step }
import ./sale { Action, Sale }
import ./world { Conditions, Node, World }

pub data Setup {
  seed: Int,
  replicas: Size,
  down: Size,  // This many followers never start.
  barns: Size,
  percentile: Percentile,
  conditions: Conditions,
  has_last_call: Bool = false,
} where 2 * down < replicas

type Simulation {
  setup: Setup,
  command_count: Size,  // The sale's bids and hammers. A signoff leads to no entry.
  world: World,
  cluster: Cluster,
  meter: Meter,
  agenda: Agenda = Agenda(),
}

// Runs until every command has committed or been turned away, and every live follower has the
// leader's whole log. A signoff that's later than that can't change anything.
pub fn run(setup: Setup, sale: Sale) -> Run {
  var simulation = Simulation(setup, sale)
  while not simulation.has_settled() { simulation.advance() }
  simulation.meter.finish(simulation.cluster.leader.log)
}

fn Simulation.new(setup: Setup, sale: Sale) -> Simulation {
  reserves = sale.catalog.map(listing => listing.reserve)
  var simulation = Simulation {
    setup,
    command_count: sale.actions.count(action => action.deed is not :sign_off),
    world: World(setup.conditions, setup.barns, setup.seed),
    cluster: Cluster(
      setup.replicas - 1,
      setup.barns + 1,
      setup.percentile,
      reserves,
      setup.has_last_call,
    ),
    meter: Meter(setup.barns + 1, setup.live_replicas()),
  }

  for gateway in 0..=setup.barns { simulation.step_clock(:gateway(gateway)) }
  for replica in setup.live_replicas() { simulation.step_clock(:replica(replica)) }

  // The sale opens once the gateways have had time to measure their delays. Its actions are all
  // scheduled now, so each comes before any last call that reaches its barn at the same moment.
  simulation.agenda.schedule(0s, :tick)
  warm_up = setup.conditions.tick_interval() * estimator.window
  for action in sale.actions {
    simulation.agenda.schedule(warm_up + action.after, :act(action))
  }

  simulation
}

fn Setup.live_followers(self) -> Size { @replicas - 1 - @down }

fn Setup.live_replicas(self) -> List<Replica> {
  [Replica.leader] + List.filled_by(@live_followers(), follower => Replica.follower(follower))
}

fn Simulation.has_settled(self) -> Bool {
  requests = @command_count - @meter.turned_away.size
  @meter.trips.size == requests
    and @cluster.followers[..@setup.live_followers()].all(it => it.confirmed.size == requests)
}

fn Simulation.advance(edit self) {
  event = @agenda.advance() else panic("a tick is always scheduled")
  match event {
    :act(action) => @act(action)
    :tick => @tick()
    :step_clock(node) => @step_clock(node)
    :arrive(node, ticket) => {
      @deliver(node, ticket)
      if node is :replica(replica) { @set_alarm(replica) }
    }
    :arrive_and_wake(replica, ticket) => {
      @deliver(:replica(replica), ticket)
      @wake(replica)
    }
    :alarm(replica) => @wake(replica)
  }
}

fn Simulation.act(edit self, action: Action) {
  gateway = action.gateway
  @step(:gateway(gateway), match action.deed {
    :bid(bid) => :bid(gateway, bid)
    :hammer(lot) => :hammer(gateway, lot)
    :sign_off => :sign_off(gateway)
  })
}

fn Simulation.deliver(edit self, node: Node, ticket: Ticket) {
  @step(node, :deliver(ticket))
  @cluster.discard(ticket)
}

// Lets a replica release what's due. An alarm that's out of date is harmless, since the replica
// reads its clock again.
fn Simulation.wake(edit self, replica: Replica) {
  @step(:replica(replica), :release(replica))
  @set_alarm(replica)
}

// Sets an alarm for when the replica's clock will reach its next deadline, or for now if it has.
fn Simulation.set_alarm(edit self, replica: Replica) {
  deadline = @cluster.next_deadline(replica) else return
  @agenda.set_alarm(replica, max(deadline - @clock(:replica(replica)), 0s))
}

// Ticks come from steady timers, which a step of the clock doesn't move.
fn Simulation.tick(edit self) {
  @step(:replica(:leader), :tick_leader)
  for gateway in 0..=@setup.barns { @step(:gateway(gateway), :tick_gateway(gateway)) }
  @agenda.schedule(@setup.conditions.tick_interval(), :tick)
}

fn Simulation.step_clock(edit self, node: Node) {
  @agenda.schedule(@world.step_clock(node), :step_clock(node))
  if node is :replica(replica) { @set_alarm(replica) }
}

fn Simulation.clock(self, node: Node) -> Moment { @world.clock(node, @agenda.now) }

// Every step of every node goes through here, and so is measured.
fn Simulation.step(edit self, node: Node, input: Input) {
  clock = @clock(node)
  sent = @cluster.step(input, clock)
  @meter.record(Step { node, input, now: @agenda.now, clock, sent }, @cluster)
  @transmit(node, sent)
}

fn Simulation.transmit(edit self, from: Node, tickets: [Ticket]) {
  for ticket in tickets {
    packet = @cluster.in_flight[ticket]
    to = destination(packet)
    is_down = to is :replica(:follower(follower)) and follower >= @setup.live_followers()
    if not is_down and @world.transit(from, to) is some(wait) {
      // A packet wakes a replica, unless it brings an entry that may be in time. That is only held
      // at first, since others with the same deadline may come in the same microsecond.
      @agenda.schedule(wait, match to {
        :replica(replica) if not @may_be_in_time(packet, wait) => :arrive_and_wake(replica, ticket)
        else => :arrive(to, ticket)
      })
    } else {
      @cluster.discard(ticket)
    }
  }
}

// Whether the packet brings an entry that some clock could find in time, when this wait is over.
fn Simulation.may_be_in_time(self, packet: Packet, wait: Duration) -> Bool {
  packet is :to_leader(:submit(entry)) | :to_follower(_, :submit(entry))
    and @world.slowest_clock(@agenda.now + wait) <= entry.deadline
}

fn destination(packet: Packet) -> Node {
  match packet {
    :to_leader(_) => :replica(:leader)
    :to_follower(follower, _) => :replica(:follower(follower))
    :to_gateway(gateway, _) => :gateway(gateway)
  }
}
