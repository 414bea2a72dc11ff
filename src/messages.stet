// What the nodes say to each other. Any message may be delayed, lost or delivered twice.
import ./auction { Lot, Outcome }
import ./entry { Entry, History, RequestId }

pub type Replica = leader | follower(Size)

// Gateway 0 is at the ring, and the others are in the barns.
pub const ring = 0

// An entry as it stands in the leader's log. The history covers the log up to and including it.
pub data Placement { position: Size, entry: Entry, history: History, outcome: Outcome }

// A follower's history, up to and including the entry for this request.
pub data Vote { follower: Size, id: RequestId, history: History }

pub data Probe { gateway: Size, sent: Moment }

pub type ToLeader = submit(Entry) | probe(Probe) | missing(follower: Size, positions: List<Size>)

pub type ToFollower =
  | submit(Entry)
  | probe(Probe)
  | repair(position: Size, entry: Entry)  // The leader's log has this entry there.
  | heartbeat(log_size: Size)

pub type ToGateway =
  | measured(replica: Replica, delay: Duration)
  | ordered(Placement)
  | released(Vote)  // The follower reached this history by itself, from its hold.
  | confirmed(Vote)  // The follower has this history from the leader.
  | last_call(Lot)  // The hammer has fallen, so a barn must stop taking bids on this lot.
  | finished(barn: Size, lot: Lot)  // The barn has stopped, and all that it took has committed.
  | signed_off(barn: Size)  // The barn has finished with every lot, for good.

pub type Packet = to_leader(ToLeader) | to_follower(Size, ToFollower) | to_gateway(Size, ToGateway)

// The delay is read from two different clocks, so it includes the error between them, and may be
// negative. That's what the gateway needs, since the replica's clock will judge the deadline.
pub fn Probe.answer(self, replica: Replica, now: Moment) -> Packet {
  :to_gateway(@gateway, :measured(replica, now - @sent))
}

pub spec fn entries_of(log: [Placement]) -> [Entry] { log.map(placement => placement.entry) }

// Whether a vote is the one for the last entry of this log.
pub spec fn Vote.describes(self, log: [Entry]) -> Bool {
  log.last() is some(last) and last.id == @id and @history.is_of(log)
}

pub spec fn is_in(placement: Placement, log: [Placement]) -> Bool {
  placement.position < log.size and log[placement.position] == placement
}

// Only these packets say what's in the leader's log, and only the leader sends them.
pub spec fn speaks_for_leader(packet: Packet) -> Bool {
  packet is :to_gateway(_, :ordered(_)) | :to_follower(_, :repair(_, _))
}

// Only these packets say what's in a follower's log, and only that follower sends them.
pub spec fn is_vote(packet: Packet) -> Bool {
  packet is :to_gateway(_, :released(_) | :confirmed(_))
}

// Only these packets say how far a last call has got, and only gateways send them.
pub spec fn is_between_gateways(packet: Packet) -> Bool {
  packet is :to_gateway(_, :last_call(_) | :finished(_, _) | :signed_off(_))
}

// The request that a packet carries from a gateway to a replica.
pub spec fn request_in(packet: Packet) -> Entry? {
  if packet is :to_leader(:submit(entry)) | :to_follower(_, :submit(entry)) { entry } else { none }
}

// Whether all that a packet says about the leader's log is true of this log.
pub spec fn is_true_of(packet: Packet, log: [Placement]) -> Bool {
  match packet {
    :to_gateway(_, :ordered(placement)) => is_in(placement, log)
    :to_follower(_, :repair(position, entry)) =>
      position < log.size and log[position].entry == entry
    else => true
  }
}
