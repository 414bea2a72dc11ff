// A gateway, at the ring or in a barn. It stamps each request with a deadline, sends it to every
// replica, and counts their replies until it commits.
part last_call

import ./auction { Command, Lot, bids_on }
import ./entry { Entry, RequestId, is_in_order }
import ./estimator { Estimator, Percentile }
import ./messages {
  Packet, Placement, Probe, ToGateway, is_in, is_true_of, is_vote, request_in, ring,
  speaks_for_leader,
}
import ./quorum { Commit, Tally }

// A request is sent again at each tick, once it has waited for this many.
const patience = 3

data Pending { sent: Entry, tally: Tally, ticks: Size = 0 }

pub data Receipt { sent: Entry, commit: Commit }

// Why a request took the slow path.
pub table Setback | description: Str {
  restamped       | "late, restamped"
  mismatched      | "histories differed"
  too_few         | "too few quick replies"
}

pub fn Receipt.was_restamped(self) -> Bool { @commit.placement.entry.deadline != @sent.deadline }

pub fn Receipt.setback(self) -> Setback? {
  if @commit.route == :quick { return none }
  if @was_restamped() { return :restamped }
  if @commit.replies.has_mismatch() { :mismatched } else { :too_few }
}

pub type Gateway {
  pub readonly number: Size,
  pub readonly follower_count: Size,
  pub readonly barn_count: Size,
  pub readonly has_last_call: Bool,
  estimator: Estimator,
  last_deadline: Moment? = none,
  pub readonly request_count: Size = 0,
  pending: Map<RequestId, Pending> = Map(),
  pub readonly receipts: List<Receipt> = [],
  uncommitted: Map<Lot, Size> = Map(),  // How many of the pending requests are bids on each lot.
  pub readonly stopped: Set<Lot> = Set(),  // A last call has ended its bidding on these lots.
  awaited: Map<Lot, Set<Size>> = Map(),  // The barns yet to answer each unfinished last call.
  pub readonly has_signed_off: Bool = false,  // This barn takes no more bids.
  gone: Set<Size> = Set(),  // The ring has word that these barns have signed off.
  pub readonly placed: ProofOnly<List<Entry>> = proof_only([]),  // Each request, as it was stamped.
  pub readonly heard: ProofOnly<List<ToGateway>> = proof_only([]),
}
  // Quorums are counted out of all of the replicas.
  claim every _, request in @pending { request.tally.released.size == @follower_count }
  claim every receipt in @receipts { receipt.commit.replies.released.size == @follower_count }
  // Requests are numbered as they're placed, and their deadlines never go back.
  claim @placed.size == @request_count and @last_deadline == @placed.last()?.deadline
  claim every number, entry in @placed { entry.id == RequestId { gateway: @number, number } }
  claim is_in_order(@placed)
  claim every method { @number == old @number }
  claim every method {
    @barn_count == old @barn_count and @has_last_call == old @has_last_call
  }
  claim every method except [place, submit] { @placed_no_bid_since(old self) }
  // Each request is pending until it has a receipt, and it never gets a second.
  claim every _, request in @pending { @has_placed(request.sent) }
  claim every receipt in @receipts { @has_placed(receipt.sent) }
  claim every entry in @placed {
    @receipts.count(receipt => receipt.sent.id == entry.id)
      == if @is_pending(entry.id) { 0 } else { 1 }
  }
  // It counts only the replies that it has heard, each for the request and follower that it names.
  claim every id, request in @pending {
    request.sent.id == id and request.tally.comes_from(@heard, id)
  }
  claim every receipt in @receipts { receipt.commit.replies.comes_from(@heard, receipt.sent.id) }
  claim every method except [receive] { @heard == old @heard }
  // A commit is never taken back.
  claim every method { (old @receipts).is_prefix_of(@receipts) }
  // It knows how many bids each lot is waiting for, and never goes back to a lot that it's done
  // with.
  claim every lot: Lot {
    (@uncommitted.get(lot) else 0) == @pending.values().count(it => bids_on(it.sent.command, lot))
  }
  claim every method {
    every lot in old @stopped { @stopped.has(lot) }
  }
  claim every method {
    every lot: Lot {
      if (old self).has_finished(lot) { @has_finished(lot) }
    }
  }
  claim every method except [place, hammer, receive] { identical(@stopped, old @stopped) }
  // A barn signs off only when it's told to, and doesn't come back.
  claim if @has_signed_off { @has_last_call and @number != ring }
  claim every method except [sign_off] { @has_signed_off == old @has_signed_off }
  claim every method {
    if (old self).has_left() { @has_left() }
  }
  // The ring counts a barn as gone only on its word, and then doesn't await it.
  claim every method except [receive, excuse] { identical(@gone, old @gone) }
  claim every barn in @gone { @heard.has(:signed_off(barn)) }
  claim every _, barns in @awaited {
    every barn in barns { 1 <= barn <= @barn_count and not @gone.has(barn) }
  }
  claim every method except [receive, excuse, commit_if_ready, wrap_up, submit] {
    if (old self).is_prompt() { @is_prompt() }
  }
  // The ring awaits each barn until it has answered or signed off. Only then does it close the lot,
  // and only once.
  claim every lot, barns in @awaited {
    @has_last_call
      and @number == ring
      and @stopped.has(lot)
      and every barn in 1..=@barn_count { barns.has(barn) or @has_heard_from(barn, lot) }
  }
  claim every entry in @placed {
    if @has_last_call and entry.command is :close(lot) { @may_close(lot) }
  }
  claim every later in 0..@placed.size {
    if @has_last_call and @placed[later].command is :close(_) {
      every earlier in 0..later { @placed[earlier].command != @placed[later].command }
    }
  }

pub spec fn Gateway.has_placed(self, entry: Entry) -> Bool { @placed.get(entry.id.number) == entry }

pub spec fn Gateway.is_pending(self, id: RequestId) -> Bool { @pending.has(id) }

// Whether it has placed one request since `before`, with this command.
pub spec fn Gateway.placed_since(self, before: Gateway, command: Command) -> Bool {
  @placed.last() is some(sent) and sent.command == command and @placed == before.placed + [sent]
}

// Whether it has placed nothing since `before`, except perhaps the closes that end last calls.
pub spec fn Gateway.placed_no_bid_since(self, before: Gateway) -> Bool {
  before.placed.is_prefix_of(@placed) and every at in before.placed.size..@placed.size {
    @has_last_call and @placed[at].command is :close(_)
  }
}

// Whether this command would become a request at once.
pub spec fn Gateway.takes(self, command: Command) -> Bool {
  match command {
    :bid(bid) => not @has_signed_off and not @stopped.has(bid.lot)
    :close(_) => not @has_last_call
  }
}

// Whether a packet speaks for no replica, and all that it says of this gateway is true.
pub spec fn Gateway.may_send(self, packet: Packet) -> Bool {
  not speaks_for_leader(packet)
    and not is_vote(packet)
    and (if request_in(packet) is some(entry) { @has_placed(entry) })
    and (if packet is :to_gateway(_, :last_call(lot)) { @number == ring and @stopped.has(lot) })
    and (if packet is :to_gateway(barn, :last_call(_)) { not @gone.has(barn) })
    and (if packet is :to_gateway(_, :signed_off(barn)) { barn == @number and @has_left() })
    and if packet is :to_gateway(_, :finished(barn, lot)) { barn == @number and @has_finished(lot) }
}

// Whether everything that this gateway has from the leader is as it is in this log.
pub spec fn Gateway.follows(self, log: [Placement]) -> Bool {
  (every receipt in @receipts { is_in(receipt.commit.placement, log) })
    and every _, request in @pending {
      if request.tally.placement is some(placement) { is_in(placement, log) }
    }
}

pub fn Gateway.new(
  number: Size,
  follower_count: Size,
  percentile: Percentile,
  barn_count: Size = 0,
  has_last_call: Bool = false,
) -> Gateway {
  claim result.follows([]) and result.number == number
  claim result.placed.size == 0 and result.heard.size == 0 and result.stopped.size == 0
  claim not result.has_signed_off

  Gateway { number, follower_count, barn_count, has_last_call, estimator: Estimator(percentile) }
}

// Takes a bid or turns it away. With a last call, a closing command is the hammer, which only the
// ring has.
pub fn Gateway.place(edit self, command: Command, now: Moment) -> List<Packet> {
  claim every packet in result { @may_send(packet) }
  claim every log: List<Placement> {
    if (old self).follows(log) { @follows(log) }
  }

  claim if (old self).takes(command) {
    @placed_since(old self, command)
  } else {
    @placed_no_bid_since(old self)
  }

  // Only a last call's hammer stops it here.
  claim every lot: Lot {
    @stopped.has(lot) == ((old @stopped).has(lot) or (@has_last_call and command == :close(lot)))
  }

  // A bid that's turned away leaves no trace.
  claim if command is :bid(bid) and (old @has_signed_off or (old @stopped).has(bid.lot)) {
    result.is_empty() and identical(self, old self)
  }

  match command {
    :bid(bid) if @has_signed_off or @stopped.has(bid.lot) => []
    :close(lot) if @has_last_call => @hammer(lot, now)
    else => @submit(command, now)
  }
}

fn Gateway.submit(edit self, command: Command, now: Moment) -> List<Packet> {
  proved require @takes(command)
    or (command is :close(lot)
      and @may_close(lot)
      and every entry in @placed { entry.command != command })

  claim every packet in result { @may_send(packet) }

  // The command is stamped for the future, and sent to every replica.
  claim @placed.last() is some(entry)
    and @placed == old @placed + [entry]
    and entry.command == command
    and entry.deadline >= now + 1us
    and is_broadcast(entry, result, @follower_count)

  // Deadlines never go back, so that a closing entry isn't stamped ahead of the ring's last bid.
  var deadline = now + @estimator.margin()
  if @last_deadline is some(last) { deadline = max(deadline, last) }
  @last_deadline = deadline

  sent = Entry { id: RequestId { gateway: @number, number: @request_count }, deadline, command }
  @request_count += 1
  @placed = proof_only(@placed + [sent])
  @pending[sent.id] = Pending { sent, tally: Tally(@follower_count) }
  if command is :bid(bid) { @uncommitted.get_or_insert(bid.lot, 0) += 1 }
  @to_every_replica(sent)
}

pub fn Gateway.receive(edit self, message: ToGateway, now: Moment) -> List<Packet> {
  claim every log: List<Placement> {
    if (old self).follows(log) and is_true_of(:to_gateway(@number, message), log) { @follows(log) }
  }

  claim @heard == old @heard + [message]
  claim every packet in result { @may_send(packet) }

  // It stops when it's called, and no other message stops it.
  claim every lot: Lot {
    @stopped.has(lot) == ((old @stopped).has(lot) or message == :last_call(lot))
  }

  // A message that frees a lot closes it at once. The condition leaves out a call that stops the
  // ring itself, which nobody sends.
  spec stops_the_ring =
    (old @number) == ring and message is :last_call(lot) and not (old @stopped).has(lot)
  claim if (old self).is_prompt() and not stops_the_ring { @is_prompt() }

  @heard = proof_only(@heard + [message])

  // A request that isn't pending has committed already, and needs no more replies.
  match message {
    :measured(replica, delay) => @estimator.record(replica, delay)
    :ordered(placement) => if edit @pending.get(placement.entry.id) is some(request) {
      request.tally.add_placement(placement)
      return @commit_if_ready(placement.entry.id, now)
    }
    :released(vote) => if edit @pending.get(vote.id) is some(request) {
      request.tally.add_released(vote)
      return @commit_if_ready(vote.id, now)
    }
    :confirmed(vote) => if edit @pending.get(vote.id) is some(request) {
      request.tally.add_confirmed(vote)
      return @commit_if_ready(vote.id, now)
    }
    :last_call(lot) => {
      @stopped.add(lot)
      return @wrap_up(lot, now)
    }
    :finished(barn, lot) => if edit @awaited.get(lot) is some(barns) {
      barns.swap_remove(barn)
      return @wrap_up(lot, now)
    }
    :signed_off(barn) => return @excuse(barn, now)
  }

  []
}

fn Gateway.commit_if_ready(edit self, id: RequestId, now: Moment) -> List<Packet> {
  claim every packet in result { @may_send(packet) }
  claim every log: List<Placement> {
    if (old self).follows(log) { @follows(log) }
  }

  claim if (old self).has_closed_all_it_can() { @has_closed_all_it_can() }

  request = @pending[id]
  commit = request.tally.commit() else return []
  sent = request.sent
  @receipts.push(Receipt { sent, commit })
  _ = @pending.swap_remove(id)
  :bid(bid) = sent.command else return []
  @uncommitted[bid.lot] -= 1
  @wrap_up(bid.lot, now) + @word_of_signoff()
}

// Probes the replicas, repeats unanswered last calls, and sends overdue requests again. Those keep
// their deadlines, so a replica sees one entry for each request, and only the leader can give it
// another. A barn that has left only says so again, in case that was lost.
pub fn Gateway.tick(edit self, now: Moment) -> List<Packet> {
  claim every packet in result { @may_send(packet) }

  if @has_left() { return @word_of_signoff() }
  probe = Probe { gateway: @number, sent: now }
  var packets: List<Packet> = [:to_leader(:probe(probe))]
  for follower in 0..@follower_count { packets.push(:to_follower(follower, :probe(probe))) }
  for lot, barns in @awaited { packets.append(call(barns, lot)) }

  for _, edit request in @pending { request.ticks += 1 }
  for _, request in @pending {
    if request.ticks >= patience { packets.append(@to_every_replica(request.sent)) }
  }

  packets
}

fn Gateway.to_every_replica(self, entry: Entry) -> List<Packet> {
  claim if @has_placed(entry) {
    every packet in result { @may_send(packet) }
  }

  claim is_broadcast(entry, result, @follower_count)

  var packets: List<Packet> = [:to_leader(:submit(entry))]
  for follower in 0..@follower_count { packets.push(:to_follower(follower, :submit(entry))) }
  packets
}

spec fn is_broadcast(entry: Entry, packets: [Packet], follower_count: Size) -> Bool {
  packets.has(:to_leader(:submit(entry)))
    and every follower in 0..follower_count { packets.has(:to_follower(follower, :submit(entry))) }
}
