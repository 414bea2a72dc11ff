import ./samples { calm }

const leader = Node.replica(:leader)

test "with no jitter, a packet takes its link's delay in either direction" {
  var world = World(calm, 2, 1)
  (node, expected) = each(
    (Node.gateway(ring), 10ms),
    (Node.gateway(1), 20ms),
    (Node.gateway(2), 30ms),
    (Node.replica(:follower(0)), 20ms),
  )
  expect world.transit(node, leader) == expected and world.transit(leader, node) == expected
}

test "a packet between the ring and a barn takes as long as that barn's to a replica" {
  var world = World(calm, 2, 1)
  (barn, expected) = each((Node.gateway(1), 20ms), (Node.gateway(2), 30ms))
  expect world.transit(:gateway(ring), barn) == expected
  expect world.transit(barn, :gateway(ring)) == expected
}

test "loss and jitter come out at about their settings" {
  var world = World(Conditions { ..calm, jitter: 5ms, loss: 25 }, 0, 1), arrived = List<Int>()
  for _ in 0..4000 {
    if world.transit(:gateway(ring), leader) is some(took) { arrived.push(took.micros()) }
  }

  expect 2900 < arrived.size < 3100 and arrived.all(micros => micros >= 10_000)
  expect 14_700 < arrived.sum() / arrived.size < 15_300
}

test "a clock is sometimes ahead and sometimes behind, within its error" {
  var world = World(Conditions { ..calm, clock_error: 2us }, 0, 1), errors = Set<Int>()
  for _ in 0..100 {
    expect 1s <= world.step_clock(leader) <= 5s
    errors.add(world.clock(leader, Moment.epoch()).micros())
  }

  expect errors == Set.of([-2, -1, 0, 1, 2])
  expect world.slowest_clock(Moment.epoch()).micros() == -2
}
