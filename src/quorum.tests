import ./samples { placed, stamped, vote_for }

const leaders_log = [stamped(0, 10), stamped(1, 20)]
const other_log = [stamped(1, 20)]

expect [1, 2, 3, 4, 5, 7, 9].map(replicas => quick_quorum(replicas)) == [1, 2, 3, 3, 4, 6, 7]
expect [1, 2, 3, 4, 5, 7, 9].map(replicas => majority(replicas)) == [1, 2, 2, 3, 3, 4, 5]

test "four of five replicas commit quickly, but only if the leader is one of them" {
  var tally = Tally(4)
  for follower in 0..4 { tally.add_released(vote_for(follower, leaders_log)) }
  expect tally.route() is none
  tally.add_placement(placed(leaders_log))
  expect tally.route() == :quick
}

test "followers that agree with each other, but not with the leader, commit nothing" {
  var tally = Tally(4)
  tally.add_placement(placed(leaders_log))
  for follower in 0..4 { tally.add_released(vote_for(follower, other_log)) }
  expect tally.route() is none and tally.has_mismatch()
}

test "a bare majority isn't quick, however often it votes" {
  var tally = Tally(4)
  tally.add_placement(placed(leaders_log))
  for follower in [0, 1, 1, 0] { tally.add_released(vote_for(follower, leaders_log)) }
  expect tally.route() is none and not tally.has_mismatch()
  tally.add_released(vote_for(3, leaders_log))
  expect tally.route() == :quick
}

test "a majority that has the leader's repair commits slowly" {
  var tally = Tally(4)
  tally.add_placement(placed(leaders_log))
  for _ in 0..2 { tally.add_confirmed(vote_for(2, leaders_log)) }
  expect tally.route() is none
  tally.add_confirmed(vote_for(0, leaders_log))
  expect tally.route() == :slow
}
