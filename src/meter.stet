// Measures a run by the true clock, which no node sees. It only watches the nodes' steps, so
// nothing here can change what they do.
import ./auction { Bid, Lot }
import ./cluster { Cluster, Input, Ticket }
import ./entry { RequestId }
import ./messages { Packet, Placement, Replica }
import ./outbox { Outbox, Receipt }
import ./world { Node }

// One request, from when it was placed until its gateway knew that it had committed.
pub data Trip { receipt: Receipt, margin: Duration, took: Duration }

// A bid that was placed at a gateway that had stopped, and how long after its lot's hammer.
pub data Refusal { gateway: Size, bid: Bid, after_hammer: Duration }

pub data Run {
  log: List<Placement>,
  trips: List<Trip>,                    // In the order of the log.
  holds: Map<Replica, List<Duration>>,  // How long each live replica held what it released.
  turned_away: List<Refusal>,
  closes: List<Duration>,  // From each hammer until the ring learned the result.
}

// What a node was given at the true time `now`, while its own clock read `clock`, and what it sent.
pub data Step { node: Node, input: Input, now: Moment, clock: Moment, sent: [Ticket] }

data Departure { true_time: Moment, clock: Moment }

// How much of one gateway's outbox has been measured. Its departures go by the requests' numbers.
data Progress { departures: List<Departure> = [], receipt_count: Size = 0 }

pub type Meter {
  gateways: List<Progress>,
  hammers: Map<Lot, Moment> = Map(),
  pub readonly arrivals: Map<(Replica, RequestId), Moment> = Map(),  // Each request's first.
  pub readonly trips: List<Trip> = [],
  pub readonly holds: Map<Replica, List<Duration>>,
  pub readonly turned_away: List<Refusal> = [],
  closes: List<Duration> = [],
}

pub fn Meter.new(gateway_count: Size, live_replicas: [Replica]) -> Meter {
  Meter {
    gateways: List.filled(gateway_count, Progress {}),
    holds: Map.of(live_replicas, replica => (replica, List<Duration>())),
  }
}

// Takes note of a step that the cluster has just taken. Its packets must still be in flight.
pub fn Meter.record(edit self, step: Step, cluster: Cluster) {
  match step.input {
    :bid(gateway, bid) => if step.sent.is_empty() {
      @turned_away.push(Refusal { gateway, bid, after_hammer: step.now - @hammers[bid.lot] })
    }
    :hammer(_, lot) => @hammers[lot] = step.now
    :deliver(ticket) => if step.node is :replica(replica)
        and submitted_request(cluster.in_flight[ticket]) is some(id) {
      _ = @arrivals.get_or_insert((replica, id), step.now)
    }
    :release(replica) => for ticket in step.sent {
      if released_request(cluster.in_flight[ticket]) is some(id) {
        @holds[replica].push(step.now - @arrivals[(replica, id)])
      }
    }
    :sign_off(_) | :tick_gateway(_) | :tick_leader => {}
  }

  if step.node is :gateway(gateway) { @catch_up(cluster.gateways[gateway].outbox, step) }
}

// Times the requests that were placed or committed in this step. After a last call, a message can
// make the ring place one, and word of a signoff can make it place several.
fn Meter.catch_up(edit self, outbox: Outbox, step: Step) {
  edit progress = @gateways[outbox.gateway]
  while progress.departures.size < outbox.request_count {
    progress.departures.push(Departure { true_time: step.now, clock: step.clock })
  }

  for receipt in outbox.receipts[progress.receipt_count..] {
    departure = progress.departures[receipt.sent.id.number]
    margin = receipt.sent.deadline - departure.clock
    @trips.push(Trip { receipt, margin, took: step.now - departure.true_time })
    if receipt.sent.command is :close(lot) { @closes.push(step.now - @hammers[lot]) }
  }

  progress.receipt_count = outbox.receipts.size
}

pub fn Meter.finish(take self, take log: List<Placement>) -> Run {
  @trips.sort_by(trip => trip.receipt.commit.placement.position)
  Run { log, trips: @trips, holds: @holds, turned_away: @turned_away, closes: @closes }
}

fn submitted_request(packet: Packet) -> RequestId? {
  match packet {
    :to_leader(:submit(entry)) | :to_follower(_, :submit(entry)) => entry.id
    else => none
  }
}

fn released_request(packet: Packet) -> RequestId? {
  match packet {
    :to_gateway(_, :ordered(placement)) => placement.entry.id
    :to_gateway(_, :released(vote)) => vote.id
    else => none
  }
}
