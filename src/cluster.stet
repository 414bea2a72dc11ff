// All of the nodes, and the packets between them. Its driver chooses what happens next and what
// the node's clock reads, but can't forge a packet. So the claims here hold for every pattern of
// delay, loss, duplication and clock error.
import ./auction { Bid, Dollars, Lot, bids_on, closes, is_winner }
import ./entry { Entry, History, breaks_sha256, digest_fixes_the_log, is_in_order }
import ./estimator { Percentile }
import ./follower { Follower }
import ./gateway { Gateway, barn_has_answered, waits_only_for_those_present }
import ./leader { Leader }
import ./messages {
  Packet, Placement, Replica, ToGateway, Vote, entries_of, is_in, is_true_of, request_in, ring,
}
import ./outbox { Receipt }
import ./quorum { quick_quorum }

pub type Ticket = Size  // Names a packet that's in flight.

pub type Input =
  | bid(gateway: Size, bid: Bid)
  | hammer(gateway: Size, lot: Lot)  // With a last call, only the ring has one.
  | sign_off(barn: Size)
  | deliver(Ticket)  // The packet stays in flight until it's discarded, so it can arrive again.
  | release(Replica)
  | tick_gateway(Size)
  | tick_leader

pub type Cluster {
  pub readonly leader: Leader,
  pub readonly followers: List<Follower>,
  pub readonly gateways: List<Gateway>,
  pub readonly has_last_call: Bool,
  pub readonly in_flight: Map<Ticket, Packet> = Map(),
  next_ticket: Ticket = 0,
}
  // Every commit, and every entry that a follower has confirmed, is as it is in the leader's log.
  claim every gateway in @gateways { gateway.outbox.follows(@leader.log) }
  claim every follower in @followers { follower.follows(@leader.log) }
  // So is every packet. Every vote, in flight or counted, is true of the follower that it names,
  // and every request, in flight or at the leader, was placed at the gateway that it names.
  claim every _, packet in @in_flight { @is_honest(packet) }
  claim every gateway in @gateways {
    every message in gateway.heard { is_true_of_followers(message, @followers) }
  }
  claim every sent in @leader.received { was_placed(sent, @gateways) }
  claim every at, follower in @followers { follower.number == at }
  claim every at, gateway in @gateways { gateway.number == at }
  claim every method except [step, take_bid, hammer, deliver] {
    @gateways.map(it => it.outbox.placed) == (old @gateways).map(it => it.outbox.placed)
  }
  // Every gateway knows how many replicas there are, and the reserves never change.
  claim every gateway in @gateways { gateway.outbox.follower_count == @followers.size }
  claim every method { @leader.auction.reserves == old @leader.auction.reserves }
  // Every gateway knows how many barns there are, and whether they get a last call.
  claim every gateway in @gateways {
    gateway.last_calls.barn_count == @gateways.size - 1 and gateway.has_last_call == @has_last_call
  }
  claim every method { @has_last_call == old @has_last_call }
  // No gateway stops before a last call's hammer, and what each has heard from another is true.
  claim every gateway in @gateways {
    every lot in gateway.intake.stopped { @has_last_call and was_called(lot, @gateways) }
  }
  claim every gateway in @gateways {
    every message in gateway.heard { is_true_of_gateways(message, @gateways) }
  }
  // The ring puts off no close without a cause.
  claim every gateway in @gateways { gateway.is_prompt() }
  // With a last call, no bid is ordered after its lot's closing entry.
  claim if @has_last_call { no_bid_misses_its_close(@leader.log) }
  claim every method except [step, hammer] {
    every lot: Lot { was_called(lot, @gateways) == was_called(lot, old @gateways) }
  }
  claim every method except [step, sign_off] {
    every at, gateway in @gateways {
      gateway.intake.has_signed_off == (old @gateways)[at].intake.has_signed_off
    }
  }
  // The leader's log only grows, and no commit is taken back.
  claim every method { (old @leader.log).is_prefix_of(@leader.log) }
  claim every method {
    @gateways.size == old @gateways.size and every at in 0..@gateways.size {
      (old @gateways)[at].outbox.receipts.is_prefix_of(@gateways[at].outbox.receipts)
    }
  }

spec fn Cluster.is_honest(self, packet: Packet) -> Bool {
  is_true_of(packet, @leader.log)
    and (if packet is :to_gateway(_, message) { is_true_of_followers(message, @followers) })
    and (if packet is :to_gateway(_, message) { is_true_of_gateways(message, @gateways) })
    and if request_in(packet) is some(sent) { was_placed(sent, @gateways) }
}

spec fn is_true_of_followers(message: ToGateway, followers: [Follower]) -> Bool {
  match message {
    :released(vote) => followers.get(vote.follower) is some(voter) and voter.has_released(vote)
    :confirmed(vote) => followers.get(vote.follower) is some(voter) and voter.has_confirmed(vote)
    :measured(_, _) | :ordered(_) | :last_call(_) | :finished(_, _) | :signed_off(_) => true
  }
}

spec fn is_true_of_gateways(message: ToGateway, gateways: [Gateway]) -> Bool {
  match message {
    :last_call(lot) => was_called(lot, gateways)
    :finished(barn, lot) => gateways.get(barn) is some(gateway) and gateway.has_finished(lot)
    :signed_off(barn) => gateways.get(barn) is some(gateway) and gateway.has_left()
    :measured(_, _) | :ordered(_) | :released(_) | :confirmed(_) => true
  }
}

// Whether the hammer has fallen on this lot, and begun a last call.
spec fn was_called(lot: Lot, gateways: [Gateway]) -> Bool {
  gateways.get(ring) is some(gateway) and gateway.intake.stopped.has(lot)
}

spec fn no_bid_misses_its_close(log: [Placement]) -> Bool {
  every later in 0..log.size {
    every earlier in 0..later {
      if log[earlier].entry.command is :close(lot) { not bids_on(log[later].entry.command, lot) }
    }
  }
}

spec fn was_placed(sent: Entry, gateways: [Gateway]) -> Bool {
  gateways.get(sent.id.gateway) is some(gateway) and gateway.outbox.has_placed(sent)
}

pub fn Cluster.new(
  follower_count: Size,
  gateway_count: Size,
  percentile: Percentile,
  reserves: [Dollars],
  has_last_call: Bool = false,
) -> Cluster {
  claim result.followers.size == follower_count and result.leader.auction.reserves == reserves
  claim every gateway in result.gateways {
    gateway.outbox.placed.size == 0 and gateway.intake.stopped.size == 0
  }

  claim every gateway in result.gateways { not gateway.intake.has_signed_off }
  claim result.has_last_call == has_last_call

  Cluster {
    has_last_call,
    leader: Leader(follower_count, reserves),
    followers: List.filled_by(follower_count, number => Follower(number)),
    gateways: List.filled_by(gateway_count, number => {
      Gateway(number, follower_count, percentile, gateway_count - 1, has_last_call)
    }),
  }
}

// Has one node act, while its own clock reads `now`. Returns the packets that it sent.
pub fn Cluster.step(edit self, input: Input, now: Moment) -> List<Ticket> {
  // A request is placed only when the driver says, and is for the bid or the lot that it gives. A
  // last call can turn a bid away, and it puts off the closing entry.
  claim every at, gateway in @gateways {
    if input is :bid(chosen, bid) and chosen == at and (old @gateways)[at].takes(bid) {
      gateway.outbox.placed_since((old @gateways)[at].outbox, :bid(bid))
    } else if input is :hammer(chosen, lot) and chosen == at and not @has_last_call {
      gateway.outbox.placed_since((old @gateways)[at].outbox, :close(lot))
    } else {
      gateway.placed_no_bid_since((old @gateways)[at])
    }
  }

  // A last call begins at the hammer, and at nothing else.
  claim every lot: Lot {
    was_called(lot, @gateways)
      == (was_called(lot, old @gateways) or (@has_last_call and input == :hammer(ring, lot)))
  }

  // A barn signs off when the driver says, at nothing else, and only if there are last calls.
  claim every at, gateway in @gateways {
    gateway.intake.has_signed_off
      == ((old @gateways)[at].intake.has_signed_off or (@has_last_call and input == :sign_off(at)))
  }

  // The ring doesn't call a barn once it has word of its signoff.
  claim every ticket in result {
    if @in_flight.get(ticket) is some(:to_gateway(barn, :last_call(_))) {
      not @gateways[ring].heard.has(:signed_off(barn))
    }
  }

  // Whatever the input, no replica releases an entry before this clock reading reaches its
  // deadline.
  claim every at in old @leader.log.size..@leader.log.size { @leader.log[at].entry.deadline <= now }
  claim every at, follower in @followers { follower.released_by(now, (old @followers)[at]) }

  packets = match input {
    :bid(gateway, bid) => @take_bid(gateway, bid, now)
    :hammer(gateway, lot) => @hammer(gateway, lot, now)
    :sign_off(barn) => @sign_off(barn)
    :deliver(ticket) => @deliver(ticket, now)
    :release(replica) => @release(replica, now)
    :tick_gateway(gateway) => @tick_gateway(gateway, now)
    :tick_leader => @leader.tick()
  }

  @send(packets)
}

fn Cluster.take_bid(edit self, gateway: Size, bid: Bid, now: Moment) -> List<Packet> {
  claim every packet in result { @is_honest(packet) }
  claim every at, it in @gateways {
    if at == gateway and (old @gateways)[at].takes(bid) {
      it.outbox.placed_since((old @gateways)[at].outbox, :bid(bid))
    } else {
      it.placed_no_bid_since((old @gateways)[at])
    }
  }

  @gateways[gateway].take_bid(bid, now)
}

fn Cluster.hammer(edit self, gateway: Size, lot: Lot, now: Moment) -> List<Packet> {
  claim every packet in result { @is_honest(packet) }
  claim every at, it in @gateways {
    if at == gateway and not @has_last_call {
      it.outbox.placed_since((old @gateways)[at].outbox, :close(lot))
    } else {
      it.placed_no_bid_since((old @gateways)[at])
    }
  }

  @gateways[gateway].hammer(lot, now)
}

fn Cluster.sign_off(edit self, barn: Size) -> List<Packet> {
  claim every packet in result { @is_honest(packet) }

  @gateways[barn].sign_off()
}

fn Cluster.deliver(edit self, ticket: Ticket, now: Moment) -> List<Packet> {
  claim every packet in result { @is_honest(packet) }

  match @in_flight[ticket] {
    :to_leader(message) => @leader.receive(message, now)
    :to_follower(follower, message) => @followers[follower].receive(message, now)
    :to_gateway(gateway, message) => @gateways[gateway].receive(message, now)
  }
}

fn Cluster.release(edit self, replica: Replica, now: Moment) -> List<Packet> {
  claim every packet in result { @is_honest(packet) }

  proof closes_follow_bids(self)
  match replica {
    :leader => @leader.release(now)
    :follower(follower) => @followers[follower].release(now)
  }
}

fn Cluster.tick_gateway(edit self, gateway: Size, now: Moment) -> List<Packet> {
  claim every packet in result { @is_honest(packet) }

  @gateways[gateway].tick(now)
}

fn Cluster.send(edit self, packets: [Packet]) -> List<Ticket> {
  proved require every packet in packets { @is_honest(packet) }

  var tickets = List<Ticket>()
  for packet in packets {
    @in_flight[@next_ticket] = packet
    tickets.push(@next_ticket)
    @next_ticket += 1
  }

  tickets
}

pub fn Cluster.discard(edit self, ticket: Ticket) { _ = @in_flight.swap_remove(ticket) }

pub fn Cluster.next_deadline(self, replica: Replica) -> Moment? {
  match replica {
    :leader => @leader.hold.next_deadline()
    :follower(follower) => @followers[follower].hold.next_deadline()
  }
}

// Every replica's whole log is in deadline order.
pub proof fn logs_are_in_order(cluster: Cluster) {
  claim is_in_order(entries_of(cluster.leader.log))
  claim every follower in cluster.followers { is_in_order(follower.log()) }
}

// No two commits are given the same place, and no request is given two.
pub proof fn commits_agree(cluster: Cluster, one: Gateway, other: Gateway) {
  require cluster.gateways.has(one) and cluster.gateways.has(other)

  claim every a in one.outbox.receipts {
    every b in other.outbox.receipts {
      (a.commit.placement.position == b.commit.placement.position)
        == (a.commit.placement.entry.id == b.commit.placement.entry.id)
    }
  }
}

// Each entry in the leader's log is a request as it was placed, and none is there twice.
pub proof fn entries_are_as_placed(cluster: Cluster) {
  spec log = entries_of(cluster.leader.log)
  claim every entry in log {
    cluster.gateways.get(entry.id.gateway) is some(gateway)
      and gateway.outbox.placed.get(entry.id.number) is some(sent)
      and entry.carries(sent)
  }

  claim every later in 0..log.size {
    every earlier in 0..later { log[earlier].id != log[later].id }
  }
}

// A receipt is for a request that its gateway placed, and what committed is that request.
pub proof fn receipts_are_as_placed(cluster: Cluster, gateway: Gateway, receipt: Receipt) {
  require cluster.gateways.has(gateway) and gateway.outbox.receipts.has(receipt)

  claim gateway.outbox.placed.has(receipt.sent)
    and receipt.commit.placement.entry.carries(receipt.sent)
}

// Every commit has the replies of a quorum of this cluster, with the leader's among them.
pub proof fn commits_have_quorums(cluster: Cluster, gateway: Gateway, receipt: Receipt) {
  require cluster.gateways.has(gateway) and gateway.outbox.receipts.has(receipt)

  spec replies = receipt.commit.replies
  spec replicas = cluster.followers.size + 1
  claim replies.placement == receipt.commit.placement
  claim match receipt.commit.route {
    :quick => replies.agreeing(replies.released) >= quick_quorum(replicas)
    :slow => 2 * replies.agreeing(replies.confirmed) > replicas
  }
}

// The leader's log, up to and including this placement.
spec fn Cluster.order_through(self, placement: Placement) -> [Entry] {
  entries_of(@leader.log).first_items(placement.position + 1)
}

// Whether hashing the leader's log, and one that a follower has voted for, has turned up a
// collision in SHA-256 itself. No proof can rule that out.
spec fn Cluster.has_collision(self, placement: Placement) -> Bool {
  any follower in @followers {
    any log in follower.voted_for { breaks_sha256(log, @order_through(placement)) }
  }
}

// A quick commit has a large quorum that really holds the leader's log up to it. That's so in every
// state of the cluster, so no later repair or clock error takes it from them.
pub proof fn quick_quorums_hold_the_log(cluster: Cluster, gateway: Gateway, receipt: Receipt) {
  require cluster.gateways.has(gateway) and gateway.outbox.receipts.has(receipt)
  require receipt.commit.route == :quick and not cluster.has_collision(receipt.commit.placement)

  spec placement = receipt.commit.placement
  spec order = cluster.order_through(placement)
  claim 1 + cluster.followers.count(it => order.is_prefix_of(it.log()))
    >= quick_quorum(cluster.followers.size + 1)

  spec votes = receipt.commit.replies.released
  counted_votes_are_true(cluster, gateway, receipt)
  prove every at, follower in cluster.followers {
    if votes[at] == placement.history { order.is_prefix_of(follower.log()) }
  } by {
    released_means_held(cluster, follower, placement)
  }

  count_voters(votes, placement.history, cluster.followers, it => order.is_prefix_of(it.log()))
}

// A slow commit has a majority that has confirmed the leader's log up to it.
pub proof fn slow_quorums_hold_the_log(cluster: Cluster, gateway: Gateway, receipt: Receipt) {
  require cluster.gateways.has(gateway) and gateway.outbox.receipts.has(receipt)
  require receipt.commit.route == :slow

  spec placement = receipt.commit.placement
  spec order = cluster.order_through(placement)
  claim 2 * (1 + cluster.followers.count(it => order.is_prefix_of(it.confirmed)))
    > cluster.followers.size + 1

  spec votes = receipt.commit.replies.confirmed
  counted_votes_are_true(cluster, gateway, receipt)
  prove every at, follower in cluster.followers {
    if votes[at] == placement.history { order.is_prefix_of(follower.confirmed) }
  } by {
    confirmed_means_held(cluster, follower, placement)
  }

  count_voters(votes, placement.history, cluster.followers, it => order.is_prefix_of(it.confirmed))
}

proof fn counted_votes_are_true(cluster: Cluster, gateway: Gateway, receipt: Receipt) {
  require cluster.gateways.has(gateway) and gateway.outbox.receipts.has(receipt)

  spec placement = receipt.commit.placement
  spec replies = receipt.commit.replies
  claim is_in(placement, cluster.leader.log) and replies.released.size == cluster.followers.size
  claim every at, follower in cluster.followers {
    if replies.released[at] == placement.history {
      follower.has_released(vote_for(placement, follower))
    }
  }

  claim every at, follower in cluster.followers {
    if replies.confirmed[at] == placement.history {
      follower.has_confirmed(vote_for(placement, follower))
    }
  }

  prove replies.comes_from(gateway.heard, placement.entry.id)
  prove every message in gateway.heard { is_true_of_followers(message, cluster.followers) }
}

spec fn vote_for(placement: Placement, follower: Follower) -> Vote {
  Vote { follower: follower.number, id: placement.entry.id, history: placement.history }
}

// A follower keeps a log that it voted for, since the leader's own order can't conflict with it.
proof fn released_means_held(cluster: Cluster, follower: Follower, placement: Placement) {
  require cluster.followers.has(follower), is_in(placement, cluster.leader.log)
  require follower.has_released(vote_for(placement, follower)), not cluster.has_collision(placement)

  spec order = cluster.order_through(placement)
  claim order.is_prefix_of(follower.log())

  prove every log in follower.voted_for {
    if placement.history.is_of(log) { log == order }
  } by {
    digest_fixes_the_log(placement.history, log, order)
  }
}

// This doesn't rest on the digest, since a request has only one place in the leader's log.
proof fn confirmed_means_held(cluster: Cluster, follower: Follower, placement: Placement) {
  require cluster.followers.has(follower), is_in(placement, cluster.leader.log)
  require follower.has_confirmed(vote_for(placement, follower))

  claim cluster.order_through(placement).is_prefix_of(follower.confirmed)
}

proof fn count_voters(
  votes: [History?],
  history: History,
  followers: [Follower],
  holds: fn(Follower) -> Bool,
) {
  require votes.size == followers.size
  require every at, vote in votes {
    if vote == history { holds(followers[at]) }
  }

  claim votes.count_of(some(history)) <= followers.count(holds)

  if votes.size > 0 { count_voters(votes[1..], history, followers[1..], holds) }
}

// The winner that a gateway is told of is the highest valid bid that's before the closing entry
// in the leader's log.
pub proof fn winners_are_right(cluster: Cluster, gateway: Gateway) {
  require cluster.gateways.has(gateway)

  spec order = entries_of(cluster.leader.log)
  spec reserves = cluster.leader.auction.reserves
  claim every receipt in gateway.outbox.receipts {
    if receipt.commit.placement.entry.command is :close(lot) and lot < reserves.size {
      receipt.commit.placement.outcome is :closed(winner)
        and is_winner(winner, order[..receipt.commit.placement.position], lot, reserves[lot])
    }
  }

  prove order == cluster.leader.auction.order
}

// Nobody loses a lot to a bid that's no higher and that their own gateway took after theirs, so
// long as theirs is ordered before the close. A gateway numbers its requests as it takes them.
pub proof fn no_bid_loses_to_a_later_one(cluster: Cluster, close: Placement, mine: Placement) {
  require is_in(close, cluster.leader.log), is_in(mine, cluster.leader.log)
  require every at in 0..=mine.position {
    cluster.leader.log[at].entry.command != close.entry.command
  }

  require close.entry.command is :close(lot) and lot < cluster.leader.auction.reserves.size

  claim if close.outcome is :closed(some(winner))
      and mine.entry.command is :bid(bid)
      and bid.lot == winner.bid.lot
      and bid.dollars >= winner.bid.dollars {
    cluster.leader.log.get(winner.position) is some(theirs)
      and (theirs.entry.id.gateway != mine.entry.id.gateway
        or theirs.entry.id.number <= mine.entry.id.number)
  }
}

// By the time that a last call's closing entry is placed, every bid taken on its lot is in the log.
proof fn close_follows_bid(cluster: Cluster, close: Entry, sent: Entry, lot: Lot) {
  require cluster.has_last_call, was_placed(close, cluster.gateways), closes(close.command, lot)
  require was_placed(sent, cluster.gateways), bids_on(sent.command, lot)

  claim any placement in cluster.leader.log { placement.entry.carries(sent) }

  spec gateway = cluster.gateways[sent.id.gateway]
  if sent.id.gateway != ring {
    barn_has_answered(cluster.gateways[ring], sent.id.gateway, lot)
  }

  // Its gateway has finished with the lot, so the bid has a receipt, and that's from the log.
  prove gateway.has_finished(lot)
  prove not gateway.outbox.is_pending(sent.id)
  prove any receipt in gateway.outbox.receipts { receipt.sent.id == sent.id }
  prove every receipt in gateway.outbox.receipts {
    receipt.commit.placement.entry.carries(receipt.sent)
  } by {
    receipts_are_as_placed(cluster, gateway, receipt)
  }
}

// So the leader can't be holding a bid whose lot's closing entry it has received.
proof fn closes_follow_bids(cluster: Cluster) {
  claim every close in cluster.leader.received {
    every sent in cluster.leader.received {
      if cluster.has_last_call and close.command is :close(lot) and bids_on(sent.command, lot) {
        any placement in cluster.leader.log { placement.entry.id == sent.id }
      }
    }
  } by {
    if cluster.has_last_call and close.command is :close(lot) and bids_on(sent.command, lot) {
      close_follows_bid(cluster, close, sent, lot)
    }
  }
}

// With a last call, every bid that any gateway has taken is ordered before its lot's closing entry.
pub proof fn taken_bids_precede_the_close(
  cluster: Cluster,
  close: Placement,
  gateway: Gateway,
  sent: Entry,
  lot: Lot,
) {
  require cluster.has_last_call, is_in(close, cluster.leader.log), closes(close.entry.command, lot)
  require cluster.gateways.has(gateway), gateway.outbox.placed.has(sent), bids_on(sent.command, lot)

  claim any at in 0..close.position { cluster.leader.log[at].entry.carries(sent) }

  entries_are_as_placed(cluster)
  close_follows_bid(
    cluster,
    cluster.gateways[close.entry.id.gateway].outbox.placed[close.entry.id.number],
    sent,
    lot,
  )
}

// No gateway turns a bid away before its lot's hammer, unless it has signed off. Without a last
// call none ever does.
pub proof fn bids_are_taken_until_the_hammer(cluster: Cluster, bid: Bid) {
  require not cluster.has_last_call or not was_called(bid.lot, cluster.gateways)

  claim every gateway in cluster.gateways {
    gateway.takes(bid) or (cluster.has_last_call and gateway.intake.has_signed_off)
  }
}

// With a last call, a lot has at most one closing entry, and none before its hammer.
pub proof fn lots_close_once(cluster: Cluster, one: Placement, other: Placement, lot: Lot) {
  require cluster.has_last_call, is_in(one, cluster.leader.log), is_in(other, cluster.leader.log)
  require closes(one.entry.command, lot), closes(other.entry.command, lot)

  claim one == other and was_called(lot, cluster.gateways)
}

// After its hammer, a lot's close waits for no barn whose signoff the ring has word of.
pub proof fn no_close_waits_for_a_barn_that_left(cluster: Cluster, lot: Lot) {
  require was_called(lot, cluster.gateways)

  spec gateway = cluster.gateways[ring]
  claim gateway.has_closed(lot)
    or not gateway.has_finished(lot)
    or any barn in 1..cluster.gateways.size {
      gateway.awaits(barn, lot) and not gateway.heard.has(:signed_off(barn))
    }

  waits_only_for_those_present(gateway, lot)
}
