// A gateway's requests, from stamp to commit. The outbox stamps each with a deadline, sends it to
// every replica, and counts their replies until it commits.
import ./auction { Command, Lot, bids_on }
import ./entry { Entry, RequestId, is_in_order }
import ./estimator { Estimator, Percentile }
import ./messages { Packet, Placement, Probe, ToGateway, is_in, is_true_of }
import ./quorum { Commit, Tally }

// A request is sent again at each tick, once it has waited for this many.
pub const patience = 3

data Pending { sent: Entry, tally: Tally, ticks: Size = 0 }

pub data Receipt { sent: Entry, commit: Commit }

// Why a request took the slow path.
pub table Setback | description: Str {
  restamped       | "late, restamped"
  mismatched      | "histories differed"
  too_few         | "too few quick replies"
}

pub fn Receipt.was_restamped(self) -> Bool { @commit.placement.entry.deadline != @sent.deadline }

pub fn Receipt.setback(self) -> Setback? {
  if @commit.route == :quick { return none }
  if @was_restamped() { return :restamped }
  if @commit.replies.has_mismatch() { :mismatched } else { :too_few }
}

pub type Outbox {
  pub readonly gateway: Size,
  pub readonly follower_count: Size,
  estimator: Estimator,
  last_deadline: Moment? = none,
  pub readonly request_count: Size = 0,
  pending: Map<RequestId, Pending> = Map(),
  pub readonly receipts: List<Receipt> = [],
  uncommitted: Map<Lot, Size> = Map(),  // How many of the pending requests are bids on each lot.
  pub readonly placed: ProofOnly<List<Entry>> = proof_only([]),  // Each request, as it was stamped.
}
  claim every method { @gateway == old @gateway }
  // Quorums are counted out of all of the replicas.
  claim every _, request in @pending { request.tally.released.size == @follower_count }
  claim every receipt in @receipts { receipt.commit.replies.released.size == @follower_count }
  // Requests are numbered as they're placed, and their deadlines never go back.
  claim @placed.size == @request_count and @last_deadline == @placed.last()?.deadline
  claim every number, entry in @placed { entry.id == RequestId { gateway: @gateway, number } }
  claim is_in_order(@placed)
  claim every method except [submit] { @placed == old @placed }
  // Each request is pending until it has a receipt, and it never gets a second.
  claim every id, request in @pending { request.sent.id == id and @has_placed(request.sent) }
  claim every receipt in @receipts { @has_placed(receipt.sent) }
  claim every entry in @placed {
    @receipts.count(receipt => receipt.sent.id == entry.id)
      == if @is_pending(entry.id) { 0 } else { 1 }
  }
  // A commit is never taken back.
  claim every method { (old @receipts).is_prefix_of(@receipts) }
  // It knows how many bids each lot is waiting for.
  claim every lot: Lot {
    (@uncommitted.get(lot) else 0) == @pending.values().count(it => bids_on(it.sent.command, lot))
  }

pub spec fn Outbox.has_placed(self, entry: Entry) -> Bool { @placed.get(entry.id.number) == entry }

pub spec fn Outbox.is_pending(self, id: RequestId) -> Bool { @pending.has(id) }

// Whether it has placed one request since `before`, with this command.
pub spec fn Outbox.placed_since(self, before: Outbox, command: Command) -> Bool {
  @placed.last() is some(sent) and sent.command == command and @placed == before.placed + [sent]
}

// Whether all the bids that it has placed on the lot have committed.
pub spec fn Outbox.has_settled(self, lot: Lot) -> Bool {
  every _, request in @pending { not bids_on(request.sent.command, lot) }
}

// Whether every reply that it has counted is among these messages, and is for the request and the
// follower that it was counted for.
pub spec fn Outbox.comes_from(self, heard: [ToGateway]) -> Bool {
  (every id, request in @pending { request.tally.comes_from(heard, id) })
    and every receipt in @receipts { receipt.commit.replies.comes_from(heard, receipt.sent.id) }
}

// Whether everything that it has from the leader is as it is in this log.
pub spec fn Outbox.follows(self, log: [Placement]) -> Bool {
  (every receipt in @receipts { is_in(receipt.commit.placement, log) })
    and every _, request in @pending {
      if request.tally.placement is some(placement) { is_in(placement, log) }
    }
}

// Whether a packet brings a replica a probe, or a request that this outbox has placed.
pub spec fn Outbox.may_send(self, packet: Packet) -> Bool {
  match packet {
    :to_leader(:submit(entry)) | :to_follower(_, :submit(entry)) => @has_placed(entry)
    :to_leader(:probe(_)) | :to_follower(_, :probe(_)) => true
    else => false
  }
}

pub fn Outbox.new(gateway: Size, follower_count: Size, percentile: Percentile) -> Outbox {
  Outbox { gateway, follower_count, estimator: Estimator(percentile) }
}

// Whether every request has committed.
pub fn Outbox.is_empty(self) -> Bool { @pending.is_empty() }

pub fn Outbox.has_pending_bid(self, lot: Lot) -> Bool {
  claim result == not @has_settled(lot)

  (@uncommitted.get(lot) else 0) > 0
}

pub fn Outbox.submit(edit self, command: Command, now: Moment) -> List<Packet> {
  claim every packet in result { @may_send(packet) }

  // The command is stamped for the future, and sent to every replica.
  claim @placed.last() is some(entry)
    and @placed == old @placed + [entry]
    and entry.command == command
    and entry.deadline >= now + 1us
    and is_broadcast(entry, result, @follower_count)

  // Deadlines never go back, so that a closing entry isn't stamped ahead of the ring's last bid.
  var deadline = now + @estimator.margin()
  if @last_deadline is some(last) { deadline = max(deadline, last) }
  @last_deadline = deadline

  sent = Entry { id: RequestId { gateway: @gateway, number: @request_count }, deadline, command }
  @request_count += 1
  @placed = proof_only(@placed + [sent])
  @pending[sent.id] = Pending { sent, tally: Tally(@follower_count) }
  if command is :bid(bid) { @uncommitted.get_or_insert(bid.lot, 0) += 1 }
  @to_every_replica(sent)
}

// Takes a replica's reply. If that commits a request, it returns the request's command.
pub fn Outbox.receive(edit self, reply: ToGateway) -> Command? {
  claim every log: List<Placement> {
    if (old self).follows(log) and is_true_of(:to_gateway(@gateway, reply), log) { @follows(log) }
  }

  // Only the commit of a bid can settle a lot, and no reply unsettles one.
  claim every lot: Lot {
    if (old self).has_settled(lot) {
      @has_settled(lot)
    } else {
      not @has_settled(lot) or (result is some(command) and bids_on(command, lot))
    }
  }

  // A request that isn't pending has committed already, and needs no more replies.
  match reply {
    :measured(replica, delay) => @estimator.record(replica, delay)
    :ordered(placement) => if edit @pending.get(placement.entry.id) is some(request) {
      request.tally.add_placement(placement)
      return @commit_if_ready(placement.entry.id)
    }
    :released(vote) => if edit @pending.get(vote.id) is some(request) {
      request.tally.add_released(vote)
      return @commit_if_ready(vote.id)
    }
    :confirmed(vote) => if edit @pending.get(vote.id) is some(request) {
      request.tally.add_confirmed(vote)
      return @commit_if_ready(vote.id)
    }
    :last_call(_) | :finished(_, _) | :signed_off(_) => panic("only a gateway sends this")
  }

  none
}

fn Outbox.commit_if_ready(edit self, id: RequestId) -> Command? {
  claim every log: List<Placement> {
    if (old self).follows(log) { @follows(log) }
  }

  request = @pending[id]
  commit = try request.tally.commit()
  sent = request.sent
  @receipts.push(Receipt { sent, commit })
  _ = @pending.swap_remove(id)
  if sent.command is :bid(bid) { @uncommitted[bid.lot] -= 1 }
  sent.command
}

// Asks each replica how long a packet takes to reach it.
pub fn Outbox.probes(self, now: Moment) -> List<Packet> {
  claim every packet in result { @may_send(packet) }

  probe = Probe { gateway: @gateway, sent: now }
  var packets: List<Packet> = [:to_leader(:probe(probe))]
  for follower in 0..@follower_count { packets.push(:to_follower(follower, :probe(probe))) }
  packets
}

// Counts a tick, and sends overdue requests again. Those keep their deadlines, so a replica sees
// one entry for each request, and only the leader can give it another.
pub fn Outbox.tick(edit self) -> List<Packet> {
  claim every packet in result { @may_send(packet) }

  for _, edit request in @pending { request.ticks += 1 }
  var packets = List<Packet>()
  for _, request in @pending {
    if request.ticks >= patience { packets.append(@to_every_replica(request.sent)) }
  }

  packets
}

fn Outbox.to_every_replica(self, entry: Entry) -> List<Packet> {
  claim if @has_placed(entry) {
    every packet in result { @may_send(packet) }
  }

  claim is_broadcast(entry, result, @follower_count)

  var packets = List<Packet>()
  packets.reserve(1 + @follower_count)
  packets.push(:to_leader(:submit(entry)))
  for follower in 0..@follower_count { packets.push(:to_follower(follower, :submit(entry))) }
  packets
}

spec fn is_broadcast(entry: Entry, packets: [Packet], follower_count: Size) -> Bool {
  packets.has(:to_leader(:submit(entry)))
    and every follower in 0..follower_count { packets.has(:to_follower(follower, :submit(entry))) }
}
