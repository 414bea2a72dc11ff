import ./messages { Probe }
import ./samples { at_ms, history_of, stamped }

// A leader with two followers, which has released request 0 at 10 ms.
fn started() -> Leader {
  var leader = Leader(2, [100])
  _ = leader.receive(:submit(stamped(0, 10)), at_ms(1))
  _ = leader.release(at_ms(10))
  leader
}

fn Leader.entries(self) -> List<Entry> { @log.map(placement => placement.entry) }

test "at its deadline, an entry goes to its gateway and to every follower" {
  var leader = Leader(2, [100])
  expect leader.receive(:submit(stamped(0, 10)), at_ms(1)).is_empty()
  expect leader.release(at_ms(9)).is_empty()

  history = history_of([stamped(0, 10)])
  placement = Placement { position: 0, entry: stamped(0, 10), history, outcome: :leading }
  expect leader.release(at_ms(10)) == [
    :to_gateway(0, :ordered(placement)),
    :to_follower(0, :repair(0, stamped(0, 10))),
    :to_follower(1, :repair(0, stamped(0, 10))),
  ]
}

test "a late entry is restamped to now, ahead of those that are still held" {
  var leader = started()
  _ = leader.receive(:submit(stamped(1, 30)), at_ms(11))
  _ = leader.receive(:submit(stamped(2, 5)), at_ms(20))
  _ = leader.release(at_ms(30))
  expect leader.entries() == [stamped(0, 10), stamped(2, 20), stamped(1, 30)]
}

test "if the clock has gone back, a late entry waits for it to catch up with the log" {
  var leader = started()
  _ = leader.receive(:submit(stamped(1, 5)), at_ms(2))
  expect leader.release(at_ms(10)).is_empty()
  _ = leader.release(at_ms(11))
  expect leader.entries() == [stamped(0, 10), Entry { ..stamped(1, 5), deadline: at_ms(10) + 1us }]
}

test "a request that's sent again is entered once, and gets the same reply" {
  var leader = started()
  for now in [20, 21] { _ = leader.receive(:submit(stamped(1, 5)), at_ms(now)) }
  sent = leader.release(at_ms(30))
  expect leader.receive(:submit(stamped(1, 5)), at_ms(40)) == [sent[0]]
  expect leader.release(at_ms(50)).is_empty()
  expect leader.entries() == [stamped(0, 10), stamped(1, 20)]
}

test "a follower is told how long the log is, and is sent what it's missing" {
  var leader = started()
  expect leader.tick() == [:to_follower(0, :heartbeat(1)), :to_follower(1, :heartbeat(1))]
  expect leader.receive(:missing(1, [0]), at_ms(20))
    == [:to_follower(1, :repair(0, stamped(0, 10)))]
}

test "a probe is answered with the difference between the clocks' readings" {
  var leader = started()
  expect leader.receive(:probe(Probe { gateway: 3, sent: at_ms(25) }), at_ms(20))
    == [:to_gateway(3, :measured(:leader, -5ms))]
}
