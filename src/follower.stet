// A follower: a replica that orders entries by itself, and then has that order confirmed or
// repaired by the leader. Its log is the confirmed entries, followed by the tentative ones.
import ./entry { Entry, History, RequestId, add_appends, is_in_order, precedes }
import ./hold { Hold }
import ./messages {
  Packet, Placement, ToFollower, Vote, is_between_gateways, is_true_of, request_in,
  speaks_for_leader,
}

pub type Follower {
  pub readonly number: Size,
  pub readonly hold: Hold,
  pub readonly confirmed: List<Entry> = [],
  pub readonly tentative: Deque<Entry> = Deque(),
  confirmed_history: History,
  history: History? = none,  // A repair that changes the log clears this, until the next release.
  confirmations: Map<RequestId, Vote> = Map(),
  early_repairs: Map<Size, Entry> = Map(),  // These wait for a gap before them to be filled.
  // Its log at each release.
  pub readonly voted_for: ProofOnly<List<List<Entry>>> = proof_only([]),
}
  // What it has released is in deadline order, and comes after all that's confirmed.
  claim is_in_order(@tentative.items())
  claim every entry in @confirmed {
    every later in @tentative.items() { precedes(entry, later) }
  }
  claim every entry in @log() { @hold.has_passed(entry) }
  // Its digests are those of its logs, whatever repairs have put in and taken out.
  claim @confirmed_history.is_of(@confirmed)
  claim if @history is some(history) { history.is_of(@log()) }
  // It keeps each log that it has voted for, unless the leader's order turns out to differ.
  claim every log in @voted_for { log.is_prefix_of(@log()) or conflict(log, @confirmed) }
  claim if is_in_order(@confirmed) {
    every log in @voted_for { is_in_order(log) }
  }
  claim every id, vote in @confirmations { vote.id == id and @has_confirmed(vote) }
  claim every method {
    @number == old @number and (old @voted_for).is_prefix_of(@voted_for)
  }
  // What it holds stays held until its log has passed it.
  claim every method { @hold.keeps(old @hold) }
  claim if @hold.passed is some(rank) {
    any entry in @log() { entry.rank() == rank }
  }
  // A repair never changes what has been confirmed.
  claim every method { (old @confirmed).is_prefix_of(@confirmed) }

pub spec fn Follower.log(self) -> [Entry] { @confirmed + @tentative.items() }

// Whether all that it has released since `before` was due by `now`.
pub spec fn Follower.released_by(self, now: Moment, before: Follower) -> Bool {
  every entry in @tentative.items() { entry.deadline <= now or before.tentative.items().has(entry) }
}

// Whether two logs have different entries at some position.
pub spec fn conflict(one: [Entry], other: [Entry]) -> Bool {
  any at in 0..min(one.size, other.size) { one[at] != other[at] }
}

// Whether this is its own vote, for its log as that stood when it released the request.
pub spec fn Follower.has_released(self, vote: Vote) -> Bool {
  vote.follower == @number and any log in @voted_for { vote.describes(log) }
}

// Whether this is its own vote, for its confirmed entries up to the request.
pub spec fn Follower.has_confirmed(self, vote: Vote) -> Bool {
  vote.follower == @number and any at in 0..@confirmed.size { vote.describes(@confirmed[..=at]) }
}

// Whether a packet speaks only for this follower, and any vote in it is true.
pub spec fn Follower.may_send(self, packet: Packet) -> Bool {
  match packet {
    :to_gateway(_, :released(vote)) => @has_released(vote)
    :to_gateway(_, :confirmed(vote)) => @has_confirmed(vote)
    else => not speaks_for_leader(packet)
      and not is_between_gateways(packet)
      and request_in(packet) is none
  }
}

// Whether everything that this follower has from the leader is as it is in this log.
pub spec fn Follower.follows(self, log: [Placement]) -> Bool {
  @confirmed.size <= log.size
    and (every at in 0..@confirmed.size { @confirmed[at] == log[at].entry })
    and every at, entry in @early_repairs { at < log.size and entry == log[at].entry }
}

pub fn Follower.new(number: Size) -> Follower {
  claim result.follows([]) and result.number == number and result.voted_for.size == 0

  Follower { number, hold: Hold(), confirmed_history: History.empty() }
}

pub fn Follower.receive(edit self, message: ToFollower, now: Moment) -> List<Packet> {
  claim every packet in result { @may_send(packet) }
  claim every log: List<Placement> {
    if (old self).follows(log) and is_true_of(:to_follower(@number, message), log) { @follows(log) }
  }

  // A request that's in time is held, unless it has been confirmed already.
  claim if message is :submit(entry) and not @hold.has_passed(entry) {
    @hold.holds(entry) or @confirmed.any(it => it.id == entry.id)
  }

  // No message releases anything.
  claim @voted_for == old @voted_for
  claim every entry in @tentative.items() { (old @tentative).items().has(entry) }

  match message {
    :submit(entry) => @submit(entry)
    :probe(probe) => [probe.answer(:follower(@number), now)]
    :repair(position, entry) => @repair(position, entry)
    :heartbeat(log_size) => @ask_for_missing(log_size)
  }
}

fn Follower.submit(edit self, entry: Entry) -> List<Packet> {
  if @confirmations.get(entry.id) is some(vote) {
    return [:to_gateway(entry.id.gateway, :confirmed(vote))]
  }

  // A late entry is dropped, since the leader's repair will bring it.
  _ = @hold.admit(entry)
  []
}

// Appends the entries that are due to the log, and votes for each.
pub fn Follower.release(edit self, now: Moment) -> List<Packet> {
  claim every packet in result { @may_send(packet) }
  claim @confirmed == old @confirmed and identical(@early_repairs, old @early_repairs)

  // Only what was held is appended, none of it early, and nothing that's due is kept back.
  claim (old self).log().is_prefix_of(@log())
  claim every at in (old self).log().size..@log().size {
    (old @hold).holds(@log()[at]) and @log()[at].deadline <= now
  }

  claim @released_by(now, old self) and @hold.has_nothing_due(now)

  // It votes only for logs that it really has.
  claim every at in old @voted_for.size..@voted_for.size { @voted_for[at].is_prefix_of(@log()) }

  var packets = List<Packet>()
  while @hold.release(now) is some(entry) {
    invariant every held: Entry {
      if @hold.holds(held) { (old @hold).holds(held) }
    }

    var history = @history else rehash(proof_only(@confirmed), @confirmed_history, @tentative)
    spec before = history
    history.add(entry)
    proof add_appends(before, history, @log(), entry)
    @history = history
    @tentative.push_back(entry)
    @voted_for = proof_only(@voted_for + [@log()])
    vote = Vote { follower: @number, id: entry.id, history }
    prove vote.describes(@voted_for[@voted_for.size - 1])  // This is the log that it's for.
    packets.push(:to_gateway(entry.id.gateway, :released(vote)))
  }

  packets
}

fn rehash(confirmed: ProofOnly<List<Entry>>, start: History, tentative: Deque<Entry>) -> History {
  claim if start.is_of(confirmed) { result.is_of(confirmed + tentative.items()) }

  var history = start
  for at, entry in tentative {
    invariant if start.is_of(confirmed) { history.is_of(confirmed + tentative.items()[..at]) }

    history.add(entry)
  }

  history
}

fn Follower.repair(edit self, position: Size, entry: Entry) -> List<Packet> {
  claim every packet in result { @may_send(packet) }
  claim every log: List<Placement> {
    if (old self).follows(log) and position < log.size and entry == log[position].entry {
      @follows(log)
    }
  }

  claim every kept in @tentative.items() { (old @tentative).items().has(kept) }

  if position >= @confirmed.size { @early_repairs[position] = entry }
  var packets = List<Packet>()
  while @early_repairs.swap_remove(@confirmed.size) is some(next) {
    packets.push(:to_gateway(next.id.gateway, :confirmed(@confirm(next))))
  }

  packets
}

// Takes the leader's next entry. The leader's log is in order of rank, so anything else that ranks
// before this entry was late there, and will come back with a new deadline.
fn Follower.confirm(edit self, entry: Entry) -> Vote {
  claim @confirmed == old @confirmed + [entry] and identical(@early_repairs, old @early_repairs)
  claim @has_confirmed(result)
  claim every kept in @tentative.items() { (old @tentative).items().has(kept) }

  spec released = @tentative.items()
  was_next = @tentative.first() == entry
  if not was_next { @history = none }
  @hold.skip_to(entry.rank())
  while @tentative.first() is some(first) and first.rank() <= entry.rank() {
    invariant if was_next {
      @tentative.items() == released or @tentative.items() == released[1..]
    }

    @tentative.pop_front()
  }

  @confirmed.push(entry)
  @confirmed_history.add(entry)
  proof add_appends(old @confirmed_history, @confirmed_history, old @confirmed, entry)

  // If it had released this entry next, its log is as it was. Otherwise it was wrong from here on.
  prove if was_next { @confirmed + @tentative.items() == (old self).log() }
  prove every log in @voted_for {
    if not was_next and log.is_prefix_of((old self).log()) and log.size > old @confirmed.size {
      log[old @confirmed.size] != @confirmed[old @confirmed.size]
    }
  }

  vote = Vote { follower: @number, id: entry.id, history: @confirmed_history }
  @confirmations[entry.id] = vote
  vote
}

fn Follower.ask_for_missing(self, log_size: Size) -> List<Packet> {
  var missing = List<Size>()
  for position in @confirmed.size..log_size {
    if not @early_repairs.has(position) { missing.push(position) }
  }

  if missing.is_empty() { [] } else { [:to_leader(:missing(@number, missing))] }
}
