import ./samples { at_ms, placed, stamped, vote_for }

const first = stamped(0, 110)

fn to_all(entry: Entry) -> List<Packet> {
  [:to_leader(:submit(entry)), :to_follower(0, :submit(entry)), :to_follower(1, :submit(entry))]
}

// A gateway that's 10 ms from the slowest of three replicas, and has sent `first`.
fn waiting() -> Gateway {
  var gateway = Gateway(0, 2, 95)
  gateway.receive(:measured(:leader, 4ms))
  gateway.receive(:measured(:follower(1), 10ms))
  expect gateway.submit(first.command, at_ms(100)) == to_all(first)
  gateway
}

fn Gateway.setbacks(self) -> List<Setback?> { @receipts.map(receipt => receipt.setback()) }

test "three matching histories commit quickly, and only once" {
  var gateway = waiting()
  gateway.receive(:released(vote_for(0, [first])))
  gateway.receive(:ordered(placed([first])))
  expect gateway.receipts.is_empty()
  for _ in 0..2 { gateway.receive(:released(vote_for(1, [first]))) }
  gateway.receive(:confirmed(vote_for(1, [first])))
  expect gateway.setbacks() == [none]
  expect gateway.receipts[0].commit.placement == placed([first])
}

test "a slow commit says what set it back" (setback: Setback) {
  log = [if setback == :restamped { stamped(0, 130) } else { first }]
  var gateway = waiting()
  if setback != :too_few {
    gateway.receive(:released(vote_for(0, [stamped(7, 1), first])))
  }

  gateway.receive(:ordered(placed(log)))
  gateway.receive(:confirmed(vote_for(1, log)))
  expect gateway.setbacks() == [setback]
}

test "deadlines don't go back when the clock does" {
  var gateway = waiting()
  expect gateway.submit(stamped(1, 0).command, at_ms(50)) == to_all(stamped(1, 110))
  expect gateway.submit(stamped(2, 0).command, at_ms(200)) == to_all(stamped(2, 210))
  expect gateway.submit(stamped(3, 0).command, at_ms(150)) == to_all(stamped(3, 210))
}

test "a request is sent again with the same deadline, until it commits" {
  var gateway = waiting()
  probe = Probe { gateway: 0, sent: at_ms(200) }
  probes: List<Packet> = [
    :to_leader(:probe(probe)),
    :to_follower(0, :probe(probe)),
    :to_follower(1, :probe(probe)),
  ]
  for _ in 1..patience { expect gateway.tick(at_ms(200)) == probes }
  for _ in 0..2 { expect gateway.tick(at_ms(200)) == probes + to_all(first) }
  gateway.receive(:ordered(placed([first])))
  gateway.receive(:confirmed(vote_for(0, [first])))
  expect gateway.tick(at_ms(200)) == probes
}
