// The simulated network and clocks.
import random
import ./messages { Replica, ring }

pub type Node = replica(Replica) | gateway(Size)

pub type Span = Duration where 0s <= it <= 1h, "must be from 0s to 1h"
pub type LossPercent = Int where 0 <= it <= 90

pub data Conditions {
  delay: Span,        // The least time between two replicas, or a replica and the nearest barn.
  jitter: Span,       // The mean of each packet's extra delay.
  clock_error: Span,  // The most that a clock is ahead or behind.
  loss: LossPercent,
}

pub type World {
  conditions: Conditions,
  barns: Size,
  // These are apart, so that more traffic doesn't change what the clocks do.
  network_rng: random.Rng,
  clock_rng: random.Rng,
  offsets: Map<Node, Duration> = Map(),
}

pub fn World.new(conditions: Conditions, barns: Size, seed: Int) -> World {
  World {
    conditions,
    barns,
    network_rng: random.stream(seed, 1),
    clock_rng: random.stream(seed, 2),
  }
}

// How long a packet takes, or none if it's lost. The extra delay is exponential, so a few packets
// take several times the mean.
pub fn World.transit(edit self, from: Node, to: Node) -> Duration? {
  if @network_rng.below(100) < @conditions.loss { return none }
  seconds = -(1.0 - @network_rng.float()).ln() * @conditions.jitter.float_seconds()
  extra = Duration.from_float_seconds(seconds) else panic("the logarithm is finite")
  @least_delay(from, to) + extra
}

// The ring is closest to the replicas, and the barns are spread out from one delay toward two. A
// barn is as far from the ring as from a replica.
fn World.least_delay(self, from: Node, to: Node) -> Duration {
  delay = @conditions.delay
  match (from, to) {
    (:gateway(barn), _) if barn != ring => @barn_delay(barn)
    (_, :gateway(barn)) if barn != ring => @barn_delay(barn)
    (:gateway(_), _) | (_, :gateway(_)) => delay / 2
    else => delay
  }
}

fn World.barn_delay(self, barn: Size) -> Duration {
  @conditions.delay + @conditions.delay * (barn - 1) / @barns
}

pub fn World.clock(self, node: Node, true_time: Moment) -> Moment { true_time + @offsets[node] }

// The earliest that any clock could read at this true time.
pub fn World.slowest_clock(self, true_time: Moment) -> Moment {
  true_time - @conditions.clock_error
}

// Gives a clock a new error, as a time service's correction would, so it jumps forward or back.
// Returns how long it keeps that error.
pub fn World.step_clock(edit self, node: Node) -> Duration {
  most = @conditions.clock_error.micros()
  @offsets[node] = @clock_rng.between(-most, most) * 1us
  @clock_rng.between(1000, 5000) * 1ms
}

// How often nodes probe and retry. It's about the longest round trip, as an operator would set it.
pub fn Conditions.tick_interval(self) -> Duration {
  10ms + (@delay * 2 + @jitter) * 2 + @clock_error
}
