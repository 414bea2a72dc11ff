import ./samples { at_ms, placed, stamped, vote_for }

const first = stamped(0, 110)

fn to_all(entry: Entry) -> List<Packet> {
  [:to_leader(:submit(entry)), :to_follower(0, :submit(entry)), :to_follower(1, :submit(entry))]
}

fn Outbox.hear(edit self, reply: ToGateway) { _ = @receive(reply) }

// An outbox that's 10 ms from the slowest of three replicas, and has sent `first`.
fn waiting() -> Outbox {
  var outbox = Outbox(0, 2, 95)
  outbox.hear(:measured(:leader, 4ms))
  outbox.hear(:measured(:follower(1), 10ms))
  expect outbox.submit(first.command, at_ms(100)) == to_all(first)
  outbox
}

fn Outbox.setbacks(self) -> List<Setback?> { @receipts.map(receipt => receipt.setback()) }

test "three matching histories commit quickly, and only once" {
  var outbox = waiting()
  outbox.hear(:released(vote_for(0, [first])))
  outbox.hear(:ordered(placed([first])))
  expect outbox.receipts.is_empty()
  for _ in 0..2 { outbox.hear(:released(vote_for(1, [first]))) }
  outbox.hear(:confirmed(vote_for(1, [first])))
  expect outbox.setbacks() == [none]
  expect outbox.receipts[0].commit.placement == placed([first])
}

test "a slow commit says what set it back" (setback: Setback) {
  log = [if setback == :restamped { stamped(0, 130) } else { first }]
  var outbox = waiting()
  if setback != :too_few { outbox.hear(:released(vote_for(0, [stamped(7, 1), first]))) }

  outbox.hear(:ordered(placed(log)))
  outbox.hear(:confirmed(vote_for(1, log)))
  expect outbox.setbacks() == [setback]
}

test "deadlines don't go back when the clock does" {
  var outbox = waiting()
  expect outbox.submit(stamped(1, 0).command, at_ms(50)) == to_all(stamped(1, 110))
  expect outbox.submit(stamped(2, 0).command, at_ms(200)) == to_all(stamped(2, 210))
  expect outbox.submit(stamped(3, 0).command, at_ms(150)) == to_all(stamped(3, 210))
}

test "a request is sent again with the same deadline, until it commits" {
  var outbox = waiting()
  for _ in 1..patience { expect outbox.tick().is_empty() }
  for _ in 0..2 { expect outbox.tick() == to_all(first) }
  expect outbox.receive(:ordered(placed([first]))) is none
  expect outbox.receive(:confirmed(vote_for(0, [first]))) == first.command
  expect outbox.tick().is_empty()
}

test "every replica is probed" {
  probe = Probe { gateway: 0, sent: at_ms(200) }
  expect waiting().probes(at_ms(200))
    == [:to_leader(:probe(probe)), :to_follower(0, :probe(probe)), :to_follower(1, :probe(probe))]
}
