// A gateway's estimate of how long its messages take to reach the replicas.
import ./messages { Replica }

pub type Percentile = Int where 1 <= it <= 100

// Few enough that a clock's step is soon forgotten, and enough to have a 95th percentile.
pub const window = 20

pub type Estimator { percentile: Percentile, delays: Map<Replica, Deque<Duration>> = Map() }

pub fn Estimator.new(percentile: Percentile) -> Estimator { Estimator { percentile } }

pub fn Estimator.record(edit self, replica: Replica, delay: Duration) {
  edit recent = @delays.get_or_insert(replica, Deque())
  recent.push_back(delay)
  if recent.size > window { recent.pop_front() }
}

// How far ahead to set a deadline, so that the slowest replica is likely to get the entry in time.
pub fn Estimator.margin(self) -> Duration {
  // A deadline is in the future, even if nothing is measured yet, or this clock is far ahead.
  claim result > 0s

  var margin = 1us
  for _, recent in @delays {
    ascending = recent.into_list().sorted()
    margin = max(margin, ascending[(ascending.size * @percentile).ceil_div(100) - 1])
  }

  margin
}

test "the margin is the slowest replica's percentile" {
  (percentile, expected) = each((1, 3ms), (50, 10ms), (95, 19ms), (100, 20ms))
  var estimator = Estimator(percentile)
  for ms in reverse 1..=20 { estimator.record(:follower(0), ms * 1ms) }
  estimator.record(:leader, 3ms)
  expect estimator.margin() == expected
}

test "the margin is the least delay that covers the percentile, however few there are" {
  (count, percentile) = (each(1..=window), each(1..=100))
  var estimator = Estimator(percentile)
  for ms in 1..=count { estimator.record(:leader, ms * 1ms) }
  covered = estimator.margin().ms()
  expect 100 * (covered - 1) < percentile * count <= 100 * covered
}

test "an old delay is forgotten" {
  var estimator = Estimator(100)
  estimator.record(:leader, 1s)
  for _ in 1..window { estimator.record(:leader, 5ms) }
  expect estimator.margin() == 1s
  estimator.record(:leader, 5ms)
  expect estimator.margin() == 5ms
}

test "the margin is positive without a delay that is" {
  var estimator = Estimator(95)
  expect estimator.margin() == 1us
  estimator.record(:leader, -40ms)
  expect estimator.margin() == 1us
}
