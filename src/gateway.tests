import ./auction { Command }
import ./outbox { patience }
import ./samples { at_ms, placed, vote_for }

// Gives a gateway a message that it should send nothing for.
fn Gateway.hear(edit self, message: ToGateway) { expect @receive(message, at_ms(0)).is_empty() }

fn calls(barns: [Size]) -> List<Packet> {
  barns.map(barn => Packet.to_gateway(barn, :last_call(0)))
}

// Gives a gateway the replies that commit the request in these packets. Returns what it then sends.
fn Gateway.commit(edit self, sent: [Packet]) -> List<Packet> {
  [:to_leader(:submit(entry)), ..] = sent else panic("no request was sent")
  @hear(:ordered(placed([entry])))
  @receive(:confirmed(vote_for(0, [entry])), at_ms(0))
}

fn bid_on(lot: Lot) -> Bid { Bid { lot, paddle: 1, dollars: 100 } }

test "without a last call, a gateway sends only its probes and its requests, until they commit" {
  var gateway = Gateway(ring, 2, 95)
  gateway.hear(:measured(:leader, 10ms))
  sent = gateway.take_bid(bid_on(0), at_ms(100))
  expect sent is [:to_leader(:submit(entry)), _, _] and entry.deadline == at_ms(110)

  probes = gateway.outbox.probes(at_ms(200))
  for _ in 1..patience { expect gateway.tick(at_ms(200)) == probes }
  expect gateway.tick(at_ms(200)) == probes + sent
  expect gateway.commit(sent).is_empty() and gateway.outbox.receipts.size == 1
  expect gateway.tick(at_ms(200)) == probes
}

test "a barn stops when it's called, and answers once its bids on that lot have committed" {
  var barn = Gateway(2, 2, 95, barn_count: 2, has_last_call: true)
  [one, other, _] = [0, 0, 1].map(lot => barn.take_bid(bid_on(lot), at_ms(0))) else panic("three")
  expect barn.receive(:last_call(0), at_ms(0)).is_empty()
  expect barn.take_bid(bid_on(0), at_ms(0)).is_empty()
  expect barn.take_bid(bid_on(1), at_ms(0)).size == 3
  expect barn.commit(other).is_empty()

  // The first answer may be lost.
  answer: List<Packet> = [:to_gateway(ring, :finished(2, 0))]
  expect barn.commit(one) == answer
  expect barn.receive(:last_call(0), at_ms(0)) == answer
}

test "the ring closes a lot once, when it has every barn's answer and its own bids' commits" {
  var gateway = Gateway(ring, 2, 95, barn_count: 2, has_last_call: true)
  bid = gateway.take_bid(bid_on(0), at_ms(0))
  expect gateway.hammer(0, at_ms(0)) == calls([1, 2])
  expect gateway.take_bid(bid_on(0), at_ms(0)).is_empty()

  // Here 0 stands for the commit of the ring's own bid.
  var sent = List<Packet>()
  for from in each([0, 1, 1, 2], [2, 0, 2, 1], [1, 2, 2, 0]) {
    expect sent.is_empty()
    sent = if from == 0 {
      gateway.commit(bid)
    } else {
      gateway.receive(:finished(from, 0), at_ms(0))
    }
  }

  expect sent is [:to_leader(:submit(entry)), _, _] and entry.command == :close(0)
  expect gateway.receive(:finished(1, 0), at_ms(0)).is_empty()
  expect gateway.hammer(0, at_ms(0)).is_empty()
}

test "the ring never gives up on a barn" {
  var gateway = Gateway(ring, 2, 95, barn_count: 2, has_last_call: true)
  _ = gateway.hammer(0, at_ms(0))
  gateway.hear(:finished(1, 0))
  for hour in 0..100 {
    expect gateway.tick(Moment.epoch() + hour * 1h)[3..] == calls([2])
  }
}

test "with no barns and no bids to wait for, the hammer closes a lot at once" {
  var gateway = Gateway(ring, 2, 95, barn_count: 0, has_last_call: true)
  expect gateway.hammer(0, at_ms(0)) is [:to_leader(:submit(_)), _, _]
}

fn word_from(barn: Size) -> List<Packet> { [:to_gateway(ring, :signed_off(barn))] }

// The commands that these packets take to the leader.
fn requests(packets: [Packet]) -> List<Command> {
  packets.filter_map(it => if it is :to_leader(:submit(entry)) { entry.command } else { none })
}

test "a barn that signs off takes no more bids, and sends word at once and at each tick" {
  var barn = Gateway(2, 2, 95, barn_count: 2, has_last_call: true)
  expect barn.sign_off() == word_from(2)
  expect barn.take_bid(bid_on(0), at_ms(0)).is_empty()
  for _ in 0..10 { expect barn.tick(at_ms(0)) == word_from(2) }
}

test "a barn sends no word until its bids on every lot have committed, and carries on till then" {
  var barn = Gateway(2, 2, 95, barn_count: 2, has_last_call: true)
  [one, other] = [0, 1].map(lot => barn.take_bid(bid_on(lot), at_ms(0))) else panic("two")
  expect barn.sign_off().is_empty()
  expect barn.commit(one).is_empty()
  expect barn.receive(:last_call(0), at_ms(0)) == [:to_gateway(ring, :finished(2, 0))]
  for _ in 1..patience { expect barn.tick(at_ms(0)).size == 3 }
  expect barn.tick(at_ms(0))[3..] == other
  expect barn.commit(other) == word_from(2)
}

test "once it has word, the ring neither calls a barn nor waits for it" {
  var gateway = Gateway(ring, 2, 95, barn_count: 3, has_last_call: true)
  gateway.hear(:signed_off(2))
  expect gateway.hammer(0, at_ms(0)) == calls([1, 3])
  gateway.hear(:signed_off(1))
  expect gateway.tick(at_ms(0))[3..] == calls([3])
  expect requests(gateway.receive(:finished(3, 0), at_ms(0))) == [:close(0)]
}

test "one word places every close that waited only for that barn, in the order of the hammers" {
  var gateway = Gateway(ring, 2, 95, barn_count: 1, has_last_call: true)
  bid = gateway.take_bid(bid_on(4), at_ms(0))
  for lot in [0, 3, 4, 1, 2] { _ = gateway.hammer(lot, at_ms(0)) }
  expect requests(gateway.receive(:finished(1, 0), at_ms(0))) == [:close(0)]
  expect requests(gateway.receive(:signed_off(1), at_ms(0))) == [:close(3), :close(1), :close(2)]
  gateway.hear(:signed_off(1))

  // With no barn left, the ring waits only for its own bids.
  expect requests(gateway.commit(bid)) == [:close(4)]
  expect requests(gateway.hammer(5, at_ms(0))) == [:close(5)]
}
