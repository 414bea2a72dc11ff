// What a simulation has yet to do, in order of true time.
import ./cluster { Ticket }
import ./messages { Replica }
import ./sale { Action }
import ./world { Node }

pub type Event =
  | act(Action)
  | tick
  | step_clock(Node)
  | arrive(Node, Ticket)              // The node takes the packet, and releases nothing yet.
  | arrive_and_wake(Replica, Ticket)  // The replica takes the packet, and releases what's due.
  | alarm(Replica)                    // The replica releases what's due.

// Events that wake a replica go last in their microsecond, after all that can bring an entry in
// time. So an entry that just meets its deadline is held before any other is released, and takes
// its place by rank.
fn Event.goes_last(self) -> Bool { self is :arrive_and_wake(_, _) | :alarm(_) }

// This keeps `goes_last` beside the time, since looking into each event makes a large heap slower.
pub data Scheduled { at: Moment, goes_last: Bool, sequence: Int, event: Event }

fn is_sooner(a: Scheduled, b: Scheduled) -> Bool {
  (a.at, a.goes_last, a.sequence) < (b.at, b.goes_last, b.sequence)
}

pub type Agenda {
  pub readonly now: Moment = Moment.epoch(),
  pub readonly queue: Heap<Scheduled> = Heap(),
  next_sequence: Int = 0,
  alarms: Map<Replica, Moment> = Map(),  // The last that was set for each replica, until it rings.
}

pub fn Agenda.new() -> Agenda { Agenda {} }

pub fn Agenda.schedule(edit self, wait: Duration, event: Event) {
  goes_last = event.goes_last()
  @queue.push(Scheduled { at: @now + wait, goes_last, sequence: @next_sequence, event }, is_sooner)
  @next_sequence += 1
}

// Does nothing if the replica's last alarm is for that same moment, and has yet to ring.
pub fn Agenda.set_alarm(edit self, replica: Replica, wait: Duration) {
  if @alarms.put(replica, @now + wait) != @now + wait { @schedule(wait, :alarm(replica)) }
}

// Moves the time on to the next event, and returns that.
pub fn Agenda.advance(edit self) -> Event? {
  next = try @queue.pop(is_sooner)
  @now = next.at
  if next.event is :alarm(replica) and @alarms.get(replica) == @now { @alarms.swap_remove(replica) }
  next.event
}

test "events go by time, then with releases last, and then in the order that they were scheduled" {
  var agenda = Agenda()
  agenda.schedule(2us, :tick)
  agenda.schedule(1us, :arrive_and_wake(:leader, 0))
  agenda.set_alarm(:leader, 1us)
  agenda.schedule(1us, :arrive(:replica(:leader), 1))
  expect agenda.advance() == :arrive(:replica(:leader), 1)
  expect agenda.advance() == :arrive_and_wake(:leader, 0)
  expect agenda.advance() == :alarm(:leader) and agenda.now == Moment.epoch() + 1us
  expect agenda.advance() == :tick and agenda.now == Moment.epoch() + 2us
}

test "an alarm is set only once for a moment, but may be set for it again once it has rung" {
  var agenda = Agenda()
  for _ in 0..2 { agenda.set_alarm(:leader, 1ms) }
  expect agenda.advance() == :alarm(:leader)
  expect agenda.advance() is none
  agenda.set_alarm(:leader, 0s)
  expect agenda.advance() == :alarm(:leader)
}
