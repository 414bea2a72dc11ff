import ./samples { at_ms, stamped, vote_for }

fn released(log: [Entry]) -> Packet { :to_gateway(0, :released(vote_for(1, log))) }
fn confirmed(log: [Entry]) -> Packet { :to_gateway(0, :confirmed(vote_for(1, log))) }

fn Follower.hear(edit self, message: ToFollower) -> List<Packet> { @receive(message, at_ms(0)) }

test "a follower votes for each entry at its deadline, with its history so far" {
  (first, second) = (stamped(0, 10), stamped(1, 20))
  var follower = Follower(1)
  for entry in [second, first] { expect follower.hear(:submit(entry)).is_empty() }
  expect follower.release(at_ms(9)).is_empty()
  expect follower.release(at_ms(20)) == [released([first]), released([first, second])]
}

test "an entry that was late here is put in by a repair, and later votes match again" {
  (first, second, third) = (stamped(0, 10), stamped(1, 20), stamped(2, 30))
  var follower = Follower(1)
  _ = follower.hear(:submit(second))
  expect follower.release(at_ms(20)) == [released([second])]
  for entry in [first, third] { _ = follower.hear(:submit(entry)) }
  expect follower.hear(:repair(0, first)) == [confirmed([first])]
  expect follower.release(at_ms(30)) == [released([first, second, third])]
}

test "an entry that was late at the leader moves to its new place" (was_released: Bool) {
  (late, second, restamped, last) = (stamped(0, 10), stamped(1, 20), stamped(0, 25), stamped(2, 30))
  var follower = Follower(1)
  for entry in [late, second, last] { _ = follower.hear(:submit(entry)) }
  if was_released { _ = follower.release(at_ms(20)) }
  expect follower.hear(:repair(0, second)) == [confirmed([second])]
  expect follower.hear(:repair(1, restamped)) == [confirmed([second, restamped])]
  expect follower.release(at_ms(30)) == [released([second, restamped, last])]
}

test "repairs wait for a gap, which a heartbeat gets filled" {
  (first, second) = (stamped(0, 10), stamped(1, 20))
  var follower = Follower(1)
  expect follower.hear(:repair(1, second)).is_empty()
  expect follower.hear(:heartbeat(3)) == [:to_leader(:missing(1, [0, 2]))]
  expect follower.hear(:repair(0, first)) == [confirmed([first]), confirmed([first, second])]
  expect follower.hear(:repair(0, first)).is_empty()
  expect follower.hear(:heartbeat(1)).is_empty()
}

test "a request that's sent again is confirmed again, and isn't released again" {
  var follower = Follower(1)
  sent = follower.hear(:repair(0, stamped(0, 25)))
  expect follower.hear(:submit(stamped(0, 10))) == sent
  expect follower.release(at_ms(99)).is_empty()
}
