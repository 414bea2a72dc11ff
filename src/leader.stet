// The leader: the replica whose log decides the order. It restamps the entries that arrive late,
// runs the auction, and tells the followers what it has put at each position.
import ./auction { Auction, Dollars, is_winner }
import ./entry { Entry, History, Rank, RequestId, add_appends, is_in_order }
import ./hold { Hold }
import ./messages {
  Packet, Placement, ToLeader, entries_of, is_between_gateways, is_true_of, is_vote, request_in,
}

type Status = held(Rank) | placed(position: Size)

pub type Leader {
  follower_count: Size,
  pub readonly hold: Hold,
  pub readonly log: List<Placement> = [],
  pub readonly auction: Auction,
  history: History,
  requests: Map<RequestId, Status> = Map(),
  pub readonly received: ProofOnly<List<Entry>> = proof_only([]),
}
  // A request has one status, so it's never in the log twice.
  claim every at in 0..@log.size {
    @log[at].position == at and @requests.get(@log[at].entry.id) is some(:placed(it)) and it == at
  }
  claim every item in @hold.waiting.entries() { @requests.get(item.value.id) == :held(item.key) }
  // It holds and logs only the requests that it has received, and it loses none of them.
  claim every item in @hold.waiting.entries() { @has_received(item.value) }
  claim every placement in @log { @has_received(placement.entry) }
  claim every sent in @received { @requests.has(sent.id) }
  claim every id, status in @requests {
    match status {
      :held(rank) => @hold.waiting.get(rank) is some(entry) and entry.id == id
      :placed(position) => position < @log.size and @log[position].entry.id == id
    }
  }
  claim every method except [receive, submit] { @received == old @received }
  // The log is in deadline order, and whatever is released next comes after all of it.
  claim is_in_order(entries_of(@log))
  claim every placement in @log { @hold.has_passed(placement.entry) }
  claim @hold.passed == @log.last().map(placement => placement.entry.rank())
  // Each digest is that of the log up to its entry.
  claim @history.is_of(entries_of(@log))
  claim every at in 0..@log.size { @log[at].history.is_of(entries_of(@log)[..=at]) }
  // The auction has seen the log and nothing else, and each closing entry names the right winner.
  claim @auction.order.size == @log.size
  claim every at in 0..@log.size { @auction.order[at] == @log[at].entry }
  claim every at in 0..@log.size {
    if @log[at].entry.command is :close(lot) and lot < @auction.reserves.size {
      @log[at].outcome is :closed(winner)
        and is_winner(winner, @auction.order[..at], lot, @auction.reserves[lot])
    }
  }
  // The log only grows, whatever the clock reads.
  claim every method { (old @log).is_prefix_of(@log) }

pub spec fn Leader.has_received(self, entry: Entry) -> Bool {
  any sent in @received { entry.carries(sent) }
}

// Whether a packet speaks only for the leader, and is true of its log.
pub spec fn Leader.may_send(self, packet: Packet) -> Bool {
  is_true_of(packet, @log)
    and not is_vote(packet)
    and not is_between_gateways(packet)
    and request_in(packet) is none
}

pub fn Leader.new(follower_count: Size, reserves: [Dollars]) -> Leader {
  claim result.log.is_empty() and result.auction.reserves == reserves and result.received.size == 0

  Leader { follower_count, hold: Hold(), auction: Auction(reserves), history: History.empty() }
}

pub fn Leader.receive(edit self, message: ToLeader, now: Moment) -> List<Packet> {
  claim @log == old @log
  claim @received == if message is :submit(entry) { old @received + [entry] } else { old @received }
  claim every packet in result { @may_send(packet) }

  // A new request keeps its stamp, unless something that ranks after it has been released.
  claim if message is :submit(entry) and not @hold.has_passed(entry) {
    @hold.holds(entry) or (old @received).any(sent => sent.id == entry.id)
  }

  match message {
    :submit(entry) => @submit(entry, now)
    :probe(probe) => [probe.answer(:leader, now)]
    :missing(follower, positions) => positions.map(position => @repair(follower, position))
  }
}

fn Leader.submit(edit self, entry: Entry, now: Moment) -> List<Packet> {
  @received = proof_only(@received + [entry])
  match @requests.get(entry.id) {
    some(:placed(position)) => return [reply(@log[position])]  // The first reply may be lost.
    some(:held(_)) => return []
    none => {}
  }

  timely = restamp_if_late(entry, @hold.passed, now)
  if not @hold.admit(timely) { panic("a clock has reached the last Moment") }
  @requests[entry.id] = :held(timely.rank())
  []
}

// Gives a late entry the earliest deadline that's neither in the past nor behind the log. The log
// is ahead of `now` if the clock has been set back.
fn restamp_if_late(entry: Entry, passed: Rank?, now: Moment) -> Entry {
  claim result.carries(entry)
  claim if hold.is_after(entry.rank(), passed) { result == entry }

  if passed is some(last) and entry.rank() <= last {
    Entry { ..entry, deadline: max(now, last.0 + 1us) }
  } else {
    entry
  }
}

// Appends the entries that are due to the log.
pub fn Leader.release(edit self, now: Moment) -> List<Packet> {
  claim every packet in result { @may_send(packet) }
  claim every at in old @log.size..@log.size { @log[at].entry.deadline <= now }
  claim @hold.has_nothing_due(now)

  var packets = List<Packet>()
  while @release_next(now) is some(placement) {
    packets.push(reply(placement))
    for follower in 0..@follower_count { packets.push(@repair(follower, placement.position)) }
  }

  packets
}

fn Leader.release_next(edit self, now: Moment) -> Placement? {
  claim if result is some(placement) {
    @log == old @log + [placement] and placement.entry.deadline <= now
  } else {
    @log == old @log and @hold.has_nothing_due(now)
  }

  entry = try @hold.release(now)
  @history.add(entry)
  proof add_appends(old @history, @history, entries_of(@log), entry)
  outcome = @auction.apply(entry)
  placement = Placement { position: @log.size, entry, history: @history, outcome }
  @requests[entry.id] = :placed(placement.position)
  @log.push(placement)
  placement
}

// Lets each follower find out which repairs it has missed.
pub fn Leader.tick(self) -> List<Packet> {
  claim every packet in result { packet is :to_follower(_, :heartbeat(_)) }

  List.filled_by(@follower_count, follower => Packet.to_follower(follower, :heartbeat(@log.size)))
}

fn Leader.repair(self, follower: Size, position: Size) -> Packet {
  :to_follower(follower, :repair(position, @log[position].entry))
}

fn reply(placement: Placement) -> Packet {
  :to_gateway(placement.entry.id.gateway, :ordered(placement))
}

// A request that has reached the leader is in its log, or is held until its deadline.
pub proof fn no_request_is_lost(leader: Leader, sent: Entry) {
  require leader.received.has(sent)

  claim (any placement in leader.log { placement.entry.id == sent.id })
    or any item in leader.hold.waiting.entries() { item.value.id == sent.id }
}
