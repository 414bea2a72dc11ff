// All of the nodes, and the packets between them. Its driver chooses what happens next and what
// the node's clock reads, but can't forge a packet. So the claims here hold for every pattern of
// delay, loss, duplication and clock error.
import ./auction { Command, Dollars, is_highest }
import ./entry { Entry, History, entries_fix_the_log, have_same_entries, is_in_order }
import ./estimator { Percentile }
import ./follower { Follower }
import ./gateway { Gateway, Receipt }
import ./leader { Leader }
import ./messages { Packet, Placement, Replica, ToGateway, Vote, entries_of, is_in, is_true_of }
import ./quorum { quick_quorum }

pub type Ticket = Size  // Names a packet that's in flight.

pub type Input =
  | place(gateway: Size, command: Command)
  | deliver(Ticket)  // The packet stays in flight until it's discarded, so it can arrive again.
  | release(Replica)
  | tick_gateway(Size)
  | tick_leader

pub type Cluster {
  pub readonly leader: Leader,
  pub readonly followers: List<Follower>,
  pub readonly gateways: List<Gateway>,
  pub readonly in_flight: Map<Ticket, Packet> = Map(),
  next_ticket: Ticket = 0,
}
  // Every commit, and every entry that a follower has confirmed, is as it is in the leader's log.
  claim every gateway in @gateways { gateway.follows(@leader.log) }
  claim every follower in @followers { follower.follows(@leader.log) }
  claim every _, packet in @in_flight { is_true_of(packet, @leader.log) }
  // Every vote, in flight or counted, is true of the follower that it names.
  claim every at, follower in @followers { follower.number == at }
  claim every _, packet in @in_flight {
    if packet is :to_gateway(_, message) { is_true_of_followers(message, @followers) }
  }
  claim every gateway in @gateways {
    every message in gateway.heard { is_true_of_followers(message, @followers) }
  }
  // Every gateway knows how many replicas there are, and the reserves never change.
  claim every gateway in @gateways { gateway.follower_count == @followers.size }
  claim every method { @leader.auction.reserves == old @leader.auction.reserves }
  // The leader's log only grows, and no commit is taken back.
  claim every method { (old @leader.log).is_prefix_of(@leader.log) }
  claim every method {
    @gateways.size == old @gateways.size and every at in 0..@gateways.size {
      (old @gateways)[at].receipts.is_prefix_of(@gateways[at].receipts)
    }
  }

spec fn is_true_of_followers(message: ToGateway, followers: [Follower]) -> Bool {
  match message {
    :released(vote) => followers.get(vote.follower) is some(voter) and voter.has_released(vote)
    :confirmed(vote) => followers.get(vote.follower) is some(voter) and voter.has_confirmed(vote)
    :measured(_, _) | :ordered(_) => true
  }
}

pub fn Cluster.new(
  follower_count: Size,
  gateway_count: Size,
  percentile: Percentile,
  reserves: [Dollars],
) -> Cluster {
  claim result.followers.size == follower_count and result.leader.auction.reserves == reserves

  Cluster {
    leader: Leader(follower_count, reserves),
    followers: List.filled_by(follower_count, number => Follower(number)),
    gateways: List.filled_by(gateway_count, number => Gateway(number, follower_count, percentile)),
  }
}

// Has one node act, while its own clock reads `now`. Returns the packets that it sent.
pub fn Cluster.step(edit self, input: Input, now: Moment) -> List<Ticket> {
  packets = match input {
    :place(gateway, command) => @gateways[gateway].submit(command, now)
    :deliver(ticket) => @deliver(ticket, now)
    :release(:leader) => @leader.release(now)
    :release(:follower(follower)) => @followers[follower].release(now)
    :tick_gateway(gateway) => @gateways[gateway].tick(now)
    :tick_leader => @leader.tick()
  }

  var tickets = List<Ticket>()
  for packet in packets {
    @in_flight[@next_ticket] = packet
    tickets.push(@next_ticket)
    @next_ticket += 1
  }

  tickets
}

fn Cluster.deliver(edit self, ticket: Ticket, now: Moment) -> List<Packet> {
  claim every packet in result { is_true_of(packet, @leader.log) }
  claim every packet in result {
    if packet is :to_gateway(_, message) { is_true_of_followers(message, @followers) }
  }

  match @in_flight[ticket] {
    :to_leader(message) => @leader.receive(message, now)
    :to_follower(follower, message) => @followers[follower].receive(message, now)
    :to_gateway(gateway, message) => {
      @gateways[gateway].receive(message)
      []
    }
  }
}

pub fn Cluster.discard(edit self, ticket: Ticket) { _ = @in_flight.swap_remove(ticket) }

pub fn Cluster.next_deadline(self, replica: Replica) -> Moment? {
  match replica {
    :leader => @leader.hold.next_deadline()
    :follower(follower) => @followers[follower].hold.next_deadline()
  }
}

// Every replica's whole log is in deadline order.
pub proof fn logs_are_in_order(cluster: Cluster) {
  claim is_in_order(entries_of(cluster.leader.log))
  claim every follower in cluster.followers { is_in_order(follower.log()) }
}

// No two commits are given the same place, and no request is given two.
pub proof fn commits_agree(cluster: Cluster, one: Gateway, other: Gateway) {
  require cluster.gateways.has(one) and cluster.gateways.has(other)

  claim every a in one.receipts {
    every b in other.receipts {
      (a.commit.placement.position == b.commit.placement.position)
        == (a.commit.placement.entry.id == b.commit.placement.entry.id)
    }
  }
}

// Every commit has the replies of a quorum of this cluster, with the leader's among them.
pub proof fn commits_have_quorums(cluster: Cluster, gateway: Gateway, receipt: Receipt) {
  require cluster.gateways.has(gateway) and gateway.receipts.has(receipt)

  spec replies = receipt.commit.replies
  spec replicas = cluster.followers.size + 1
  claim replies.placement == receipt.commit.placement
  claim match receipt.commit.route {
    :quick => replies.agreeing(replies.released) >= quick_quorum(replicas)
    :slow => 2 * replies.agreeing(replies.confirmed) > replicas
  }
}

// The leader's log, up to and including this placement.
spec fn Cluster.order_through(self, placement: Placement) -> [Entry] {
  entries_of(@leader.log).first_items(placement.position + 1)
}

// Whether a follower has voted for a log with other entries than the leader's, and yet the same
// digest. That takes a collision between XORs of SHA-256 hashes, which no proof can rule out.
spec fn Cluster.has_collision(self, placement: Placement) -> Bool {
  any follower in @followers {
    any log in follower.voted_for {
      placement.history.is_of(log) and not have_same_entries(log, @order_through(placement))
    }
  }
}

// A quick commit has a large quorum that really holds the leader's log up to it. That's so in every
// state of the cluster, so no later repair or clock error takes it from them.
pub proof fn quick_quorums_hold_the_log(cluster: Cluster, gateway: Gateway, receipt: Receipt) {
  require cluster.gateways.has(gateway) and gateway.receipts.has(receipt)
  require receipt.commit.route == :quick and not cluster.has_collision(receipt.commit.placement)

  spec placement = receipt.commit.placement
  spec order = cluster.order_through(placement)
  claim 1 + cluster.followers.count(it => order.is_prefix_of(it.log()))
    >= quick_quorum(cluster.followers.size + 1)

  spec votes = receipt.commit.replies.released
  counted_votes_are_true(cluster, gateway, receipt)
  prove every at, follower in cluster.followers {
    if votes[at] == placement.history { order.is_prefix_of(follower.log()) }
  } by {
    released_means_held(cluster, follower, placement)
  }

  count_voters(votes, placement.history, cluster.followers, it => order.is_prefix_of(it.log()))
}

// A slow commit has a majority that has confirmed the leader's log up to it.
pub proof fn slow_quorums_hold_the_log(cluster: Cluster, gateway: Gateway, receipt: Receipt) {
  require cluster.gateways.has(gateway) and gateway.receipts.has(receipt)
  require receipt.commit.route == :slow

  spec placement = receipt.commit.placement
  spec order = cluster.order_through(placement)
  claim 2 * (1 + cluster.followers.count(it => order.is_prefix_of(it.confirmed)))
    > cluster.followers.size + 1

  spec votes = receipt.commit.replies.confirmed
  counted_votes_are_true(cluster, gateway, receipt)
  prove every at, follower in cluster.followers {
    if votes[at] == placement.history { order.is_prefix_of(follower.confirmed) }
  } by {
    confirmed_means_held(cluster, follower, placement)
  }

  count_voters(votes, placement.history, cluster.followers, it => order.is_prefix_of(it.confirmed))
}

proof fn counted_votes_are_true(cluster: Cluster, gateway: Gateway, receipt: Receipt) {
  require cluster.gateways.has(gateway) and gateway.receipts.has(receipt)

  spec placement = receipt.commit.placement
  spec replies = receipt.commit.replies
  claim is_in(placement, cluster.leader.log) and replies.released.size == cluster.followers.size
  claim every at, follower in cluster.followers {
    if replies.released[at] == placement.history {
      follower.has_released(vote_for(placement, follower))
    }
  }

  claim every at, follower in cluster.followers {
    if replies.confirmed[at] == placement.history {
      follower.has_confirmed(vote_for(placement, follower))
    }
  }

  prove replies.comes_from(gateway.heard, placement.entry.id)
  prove every message in gateway.heard { is_true_of_followers(message, cluster.followers) }
}

spec fn vote_for(placement: Placement, follower: Follower) -> Vote {
  Vote { follower: follower.number, id: placement.entry.id, history: placement.history }
}

// A follower keeps a log that it voted for, since the leader's own order can't conflict with it.
proof fn released_means_held(cluster: Cluster, follower: Follower, placement: Placement) {
  require cluster.followers.has(follower), is_in(placement, cluster.leader.log)
  require follower.has_released(vote_for(placement, follower)), not cluster.has_collision(placement)

  spec order = cluster.order_through(placement)
  claim order.is_prefix_of(follower.log())

  prove is_in_order(follower.confirmed)
  prove every log in follower.voted_for {
    if placement.history.is_of(log) { log == order }
  } by {
    entries_fix_the_log(log, order)
  }
}

// This doesn't rest on the digest, since a request has only one place in the leader's log.
proof fn confirmed_means_held(cluster: Cluster, follower: Follower, placement: Placement) {
  require cluster.followers.has(follower), is_in(placement, cluster.leader.log)
  require follower.has_confirmed(vote_for(placement, follower))

  claim cluster.order_through(placement).is_prefix_of(follower.confirmed)
}

proof fn count_voters(
  votes: [History?],
  history: History,
  followers: [Follower],
  holds: fn(Follower) -> Bool,
) {
  require votes.size == followers.size
  require every at, vote in votes {
    if vote == history { holds(followers[at]) }
  }

  claim votes.count_of(some(history)) <= followers.count(holds)

  if votes.size > 0 { count_voters(votes[1..], history, followers[1..], holds) }
}

// The winner that a gateway is told of is the highest valid bid that's before the closing entry
// in the leader's log.
pub proof fn winners_are_right(cluster: Cluster, gateway: Gateway) {
  require cluster.gateways.has(gateway)

  spec order = cluster.leader.log.map(placement => placement.entry.command)
  spec reserves = cluster.leader.auction.reserves
  claim every receipt in gateway.receipts {
    if receipt.commit.placement.entry.command is :close(lot) and lot < reserves.size {
      receipt.commit.placement.outcome is :closed(winner)
        and is_highest(winner, order[..receipt.commit.placement.position], lot, reserves[lot])
    }
  }
}
