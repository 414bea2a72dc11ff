// A follower: a replica that orders entries by itself, and then has that order confirmed or
// repaired by the leader. Its log is the confirmed entries, followed by the tentative ones.
import ./entry { Entry, History, RequestId, is_in_order, precedes, toggle_splices }
import ./hold { Hold }
import ./messages { Packet, Placement, ToFollower, Vote, is_true_of, speaks_for_leader }

pub type Follower {
  number: Size,
  pub readonly hold: Hold,
  pub readonly confirmed: List<Entry> = [],
  pub readonly tentative: Deque<Entry> = Deque(),
  confirmed_history: History = History.empty(),
  history: History = History.empty(),
  confirmations: Map<RequestId, Vote> = Map(),
  early_repairs: Map<Size, Entry> = Map(),  // These wait for a gap before them to be filled.
}
  // What it has released is in deadline order, and comes after all that's confirmed.
  claim is_in_order(@tentative.items())
  claim every entry in @confirmed {
    every later in @tentative.items() { precedes(entry, later) }
  }
  claim every entry in @log() { @hold.has_passed(entry) }
  // Its digests are those of its logs, whatever repairs have put in and taken out.
  claim @history.is_of(@log()) and @confirmed_history.is_of(@confirmed)
  // A repair never changes what has been confirmed.
  claim every method { (old @confirmed).is_prefix_of(@confirmed) }

pub spec fn Follower.log(self) -> [Entry] { @confirmed + @tentative.items() }

// Whether everything that this follower has from the leader is as it is in this log.
pub spec fn Follower.follows(self, log: [Placement]) -> Bool {
  @confirmed.size <= log.size
    and (every at in 0..@confirmed.size { @confirmed[at] == log[at].entry })
    and every at, entry in @early_repairs { at < log.size and entry == log[at].entry }
}

pub fn Follower.new(number: Size) -> Follower {
  claim result.follows([])

  Follower { number, hold: Hold() }
}

pub fn Follower.receive(edit self, message: ToFollower, now: Moment) -> List<Packet> {
  claim every packet in result { not speaks_for_leader(packet) }
  claim every log: List<Placement> {
    if (old self).follows(log) and is_true_of(:to_follower(@number, message), log) { @follows(log) }
  }

  // No message releases anything.
  claim every entry in @tentative.items() { (old @tentative).items().has(entry) }

  match message {
    :submit(entry) => @submit(entry)
    :probe(probe) => [probe.answer(:follower(@number), now)]
    :repair(position, entry) => @repair(position, entry)
    :heartbeat(log_size) => @ask_for_missing(log_size)
  }
}

fn Follower.submit(edit self, entry: Entry) -> List<Packet> {
  if @confirmations.get(entry.id) is some(vote) {
    return [:to_gateway(entry.id.gateway, :confirmed(vote))]
  }

  // A late entry is dropped, since the leader's repair will bring it.
  _ = @hold.admit(entry)
  []
}

// Appends the entries that are due to the log, and votes for each.
pub fn Follower.release(edit self, now: Moment) -> List<Packet> {
  claim every packet in result { not speaks_for_leader(packet) }
  claim @confirmed == old @confirmed and identical(@early_repairs, old @early_repairs)

  // Only what was held is appended, none of it early, and nothing that's due is kept back.
  claim (old self).log().is_prefix_of(@log())
  claim every at in (old self).log().size..@log().size {
    (old @hold).holds(@log()[at]) and @log()[at].deadline <= now
  }

  claim @hold.has_nothing_due(now)

  var packets = List<Packet>()
  while @hold.release(now) is some(entry) {
    invariant every held: Entry {
      if @hold.holds(held) { (old @hold).holds(held) }
    }

    spec before = self
    @tentative.push_back(entry)
    @history.toggle(entry)
    proof toggle_splices(before.history, @history, before.log(), entry, [])
    vote = Vote { follower: @number, id: entry.id, history: @history }
    packets.push(:to_gateway(entry.id.gateway, :released(vote)))
  }

  packets
}

fn Follower.repair(edit self, position: Size, entry: Entry) -> List<Packet> {
  claim every packet in result { not speaks_for_leader(packet) }
  claim every log: List<Placement> {
    if (old self).follows(log) and position < log.size and entry == log[position].entry {
      @follows(log)
    }
  }

  claim every kept in @tentative.items() { (old @tentative).items().has(kept) }

  if position >= @confirmed.size { @early_repairs[position] = entry }
  var packets = List<Packet>()
  while @early_repairs.swap_remove(@confirmed.size) is some(next) {
    packets.push(:to_gateway(next.id.gateway, :confirmed(@confirm(next))))
  }

  packets
}

// Takes the leader's next entry. The leader's log is in order of rank, so anything else that ranks
// before this entry was late there, and will come back with a new deadline.
fn Follower.confirm(edit self, entry: Entry) -> Vote {
  claim @confirmed == old @confirmed + [entry] and identical(@early_repairs, old @early_repairs)
  claim every kept in @tentative.items() { (old @tentative).items().has(kept) }

  @hold.skip_to(entry.rank())
  while @tentative.first() is some(first) and first.rank() <= entry.rank() {
    invariant @history.is_of(@confirmed + @tentative.items())

    spec history = @history
    @history.toggle(first)
    proof toggle_splices(history, @history, @confirmed, first, @tentative.items()[1..])
    @tentative.pop_front()
  }

  spec history = @history
  @confirmed.push(entry)
  @history.toggle(entry)
  @confirmed_history.toggle(entry)
  proof toggle_splices(history, @history, old @confirmed, entry, @tentative.items())
  proof toggle_splices(old @confirmed_history, @confirmed_history, old @confirmed, entry, [])
  vote = Vote { follower: @number, id: entry.id, history: @confirmed_history }
  @confirmations[entry.id] = vote
  vote
}

fn Follower.ask_for_missing(self, log_size: Size) -> List<Packet> {
  var missing = List<Size>()
  for position in @confirmed.size..log_size {
    if not @early_repairs.has(position) { missing.push(position) }
  }

  if missing.is_empty() { [] } else { [:to_leader(:missing(@number, missing))] }
}
