// A gateway, at the ring or in a barn. It joins three jobs, each of which has its own file: the
// intake says which bids it takes, the outbox stamps and commits them, and at the ring, the last
// calls say when a lot may close.
part last_call

import ./auction { Bid, Lot }
import ./estimator { Percentile }
import ./intake { Intake }
import ./messages {
  Packet, Placement, ToGateway, is_true_of, is_vote, request_in, ring, speaks_for_leader,
}
import ./outbox { Outbox }

pub type Gateway {
  pub readonly number: Size,
  pub readonly has_last_call: Bool,
  pub readonly intake: Intake = Intake(),
  pub readonly outbox: Outbox,
  pub readonly last_calls: LastCalls,
  pub readonly heard: ProofOnly<List<ToGateway>> = proof_only([]),
}
  claim every method {
    @number == old @number and @has_last_call == old @has_last_call
  }
  claim every method except [receive] { @heard == old @heard }
  // The outbox gets a bid only as it's taken, counts only replies that were heard, and keeps its
  // commits.
  claim @outbox.gateway == @number and @outbox.comes_from(@heard)
  claim every method except [take_bid, hammer] { @placed_no_bid_since(old self) }
  claim every method { (old @outbox.receipts).is_prefix_of(@outbox.receipts) }
  // The intake stops or signs off only when it's told to, and what it has told the ring stays true.
  claim every method except [hammer, begin_last_call, receive] {
    identical(@intake.stopped, old @intake.stopped)
  }
  claim every method except [sign_off] { @intake.has_signed_off == old @intake.has_signed_off }
  claim if @intake.has_signed_off { @has_last_call and @number != ring }
  claim every method { @keeps_its_word(old self) }
  // The last calls follow the rules in last_call.stet.
  claim @awaits_every_barn_it_must() and @has_closed_only_what_it_may()
  claim every method { @last_calls.barn_count == old @last_calls.barn_count }
  claim every method except [receive, excuse] { identical(@last_calls.gone, old @last_calls.gone) }
  claim every method except [receive, excuse, take_reply, close_if_free] {
    if (old self).is_prompt() { @is_prompt() }
  }

pub spec fn Gateway.has_finished(self, lot: Lot) -> Bool { @intake.has_finished(@outbox, lot) }

pub spec fn Gateway.has_left(self) -> Bool { @intake.has_left(@outbox) }

// Whether it hasn't gone back to a lot that it was done with at `before`, or come back from
// leaving.
spec fn Gateway.keeps_its_word(self, before: Gateway) -> Bool {
  (every lot in before.intake.stopped { @intake.stopped.has(lot) })
    and (every lot: Lot {
      if before.has_finished(lot) { @has_finished(lot) }
    })
    and if before.has_left() { @has_left() }
}

// Whether it has placed nothing since `before`, except perhaps the closes that end last calls.
pub spec fn Gateway.placed_no_bid_since(self, before: Gateway) -> Bool {
  before.outbox.placed.is_prefix_of(@outbox.placed)
    and every at in before.outbox.placed.size..@outbox.placed.size {
      @has_last_call and @outbox.placed[at].command is :close(_)
    }
}

// Whether this bid would become a request.
pub spec fn Gateway.takes(self, bid: Bid) -> Bool {
  not @intake.has_signed_off and not @intake.stopped.has(bid.lot)
}

// Whether a packet speaks for no replica, and all that it says of this gateway is true.
pub spec fn Gateway.may_send(self, packet: Packet) -> Bool {
  not speaks_for_leader(packet)
    and not is_vote(packet)
    and (if request_in(packet) is some(entry) { @outbox.has_placed(entry) })
    and (if packet is :to_gateway(_, :last_call(lot)) {
      @number == ring and @intake.stopped.has(lot)
    })
    and (if packet is :to_gateway(barn, :last_call(_)) { not @last_calls.gone.has(barn) })
    and (if packet is :to_gateway(_, :signed_off(barn)) { barn == @number and @has_left() })
    and if packet is :to_gateway(_, :finished(barn, lot)) { barn == @number and @has_finished(lot) }
}

pub fn Gateway.new(
  number: Size,
  follower_count: Size,
  percentile: Percentile,
  barn_count: Size = 0,
  has_last_call: Bool = false,
) -> Gateway {
  claim result.outbox.follows([]) and result.number == number
  claim result.outbox.placed.size == 0
    and result.heard.size == 0
    and result.intake.stopped.size == 0
  claim not result.intake.has_signed_off

  outbox = Outbox(number, follower_count, percentile)
  Gateway { number, has_last_call, outbox, last_calls: LastCalls { barn_count } }
}

// Takes a bid or turns it away.
pub fn Gateway.take_bid(edit self, bid: Bid, now: Moment) -> List<Packet> {
  claim every packet in result { @may_send(packet) }
  claim every log: List<Placement> {
    if (old @outbox).follows(log) { @outbox.follows(log) }
  }

  // A bid that's taken is sent, and one that's turned away leaves no trace.
  claim if (old self).takes(bid) {
    @outbox.placed_since(old @outbox, :bid(bid)) and not result.is_empty()
  } else {
    result.is_empty() and identical(self, old self)
  }

  if @intake.is_open(bid.lot) { @outbox.submit(:bid(bid), now) } else { [] }
}

// The hammer places the lot's closing entry at once, or else begins the last call that leads to it.
pub fn Gateway.hammer(edit self, lot: Lot, now: Moment) -> List<Packet> {
  claim every packet in result { @may_send(packet) }
  claim every log: List<Placement> {
    if (old @outbox).follows(log) { @outbox.follows(log) }
  }

  claim if @has_last_call {
    @placed_no_bid_since(old self)
  } else {
    @outbox.placed_since(old @outbox, :close(lot))
  }

  // Only a last call's hammer stops it here.
  claim every it: Lot {
    @intake.stopped.has(it) == ((old @intake.stopped).has(it) or (@has_last_call and it == lot))
  }

  if @has_last_call { @begin_last_call(lot, now) } else { @outbox.submit(:close(lot), now) }
}

// A barn stops taking bids for the day. Without a last call nobody waits for it, so nothing
// changes.
pub fn Gateway.sign_off(edit self) -> List<Packet> {
  require @number != ring

  claim every packet in result { @may_send(packet) }
  claim @intake.has_signed_off == @has_last_call
  claim if not @has_last_call { result.is_empty() and identical(self, old self) }

  if not @has_last_call { return [] }
  @intake.sign_off()
  @intake.word_of_signoff(@outbox)
}

pub fn Gateway.receive(edit self, message: ToGateway, now: Moment) -> List<Packet> {
  claim every log: List<Placement> {
    if (old @outbox).follows(log) and is_true_of(:to_gateway(@number, message), log) {
      @outbox.follows(log)
    }
  }

  claim @heard == old @heard + [message]
  claim every packet in result { @may_send(packet) }

  // It stops when it's called, and no other message stops it.
  claim every lot: Lot {
    @intake.stopped.has(lot) == ((old @intake.stopped).has(lot) or message == :last_call(lot))
  }

  // A message that frees a lot closes it at once. The condition leaves out a call that stops the
  // ring itself, which nobody sends.
  spec stops_the_ring =
    (old @number) == ring and message is :last_call(lot) and not (old @intake.stopped).has(lot)
  claim if (old self).is_prompt() and not stops_the_ring { @is_prompt() }

  @heard = proof_only(@heard + [message])

  match message {
    :measured(_, _) | :ordered(_) | :released(_) | :confirmed(_) => @take_reply(message, now)
    :last_call(lot) => {
      @intake.stop(lot)
      @intake.answer(@outbox, lot)
    }
    :finished(barn, lot) => {
      @last_calls.note_answer(barn, lot)
      @close_if_free(lot, now)
    }
    :signed_off(barn) => @excuse(barn, now)
  }
}

// A reply that commits a bid may be what a last call or a signoff was waiting for.
fn Gateway.take_reply(edit self, reply: ToGateway, now: Moment) -> List<Packet> {
  proved require @heard.has(reply)

  claim every packet in result { @may_send(packet) }
  claim every log: List<Placement> {
    if (old @outbox).follows(log) and is_true_of(:to_gateway(@number, reply), log) {
      @outbox.follows(log)
    }
  }

  claim if (old self).has_closed_all_it_can() { @has_closed_all_it_can() }

  some(:bid(bid)) = @outbox.receive(reply) else return []
  if @number == ring { return @close_if_free(bid.lot, now) }
  @intake.answer(@outbox, bid.lot) + @intake.word_of_signoff(@outbox)
}

// Probes the replicas, repeats unanswered last calls, and sends overdue requests again. A barn that
// has left only says so again, in case that was lost.
pub fn Gateway.tick(edit self, now: Moment) -> List<Packet> {
  claim every packet in result { @may_send(packet) }

  if @intake.has_left(@outbox) { return @intake.word_of_signoff(@outbox) }
  var packets = @outbox.probes(now)
  packets.append(@last_calls.unanswered())
  packets.append(@outbox.tick())
  packets
}
