// When the replicas' replies are enough to commit a request.
import ./entry { History, RequestId }
import ./messages { Placement, ToGateway, Vote }

pub fn majority(replicas: Size) -> Int {
  claim 2 * result > replicas and 2 * (result - 1) <= replicas

  replicas / 2 + 1
}

// The fewest replicas that make up more than half of every majority.
pub fn quick_quorum(replicas: Size) -> Int {
  claim if replicas > 0 { majority(replicas) <= result <= replicas }

  // One fewer would be no more than half of some majority.
  claim 2 * (result - 1 + majority(replicas) - replicas) <= majority(replicas)

  replicas - (majority(replicas) - 1) / 2
}

// Whichever majority of the replicas survives, most of them were in the quick quorum. So no rival
// history can outvote a quick commit.
pub proof fn quick_commit_outvotes_rivals(replicas: Size, agreed: Size, survivors: Size) {
  require agreed >= quick_quorum(replicas) and survivors >= majority(replicas)

  claim 2 * (agreed + survivors - replicas) > survivors
}

pub type Route = quick | slow

// The replies to one request. Each follower has one place in each list, so it can't count twice.
pub type Tally {
  pub readonly placement: Placement?,
  pub readonly released: List<History?>,
  pub readonly confirmed: List<History?>,
}
  claim @released.size == @confirmed.size

pub fn Tally.new(follower_count: Size) -> Tally {
  claim result.placement is none and result.released.size == follower_count
  claim every vote in result.released + result.confirmed { vote is none }

  no_votes: List<History?> = List.filled(follower_count, none)
  Tally { placement: none, released: no_votes, confirmed: no_votes }
}

pub fn Tally.add_placement(edit self, placement: Placement) { @placement = placement }
pub fn Tally.add_released(edit self, vote: Vote) { @released[vote.follower] = vote.history }
pub fn Tally.add_confirmed(edit self, vote: Vote) { @confirmed[vote.follower] = vote.history }

// Whether every reply here is for this request, and each vote is among these messages.
pub spec fn Tally.comes_from(self, heard: [ToGateway], id: RequestId) -> Bool {
  (if @placement is some(placement) { placement.entry.id == id })
    and (every follower, vote in @released {
      if vote is some(history) { heard.has(:released(Vote { follower, id, history })) }
    })
    and every follower, vote in @confirmed {
      if vote is some(history) { heard.has(:confirmed(Vote { follower, id, history })) }
    }
}

// How many replicas have the leader's history, counting the leader. It's 0 until the leader
// replies.
pub spec fn Tally.agreeing(self, votes: [History?]) -> Int {
  if @placement is some(leaders) { 1 + votes.count_of(some(leaders.history)) } else { 0 }
}

// Returns how the request has committed, or none if it hasn't yet.
pub fn Tally.route(self) -> Route? {
  spec replica_count = @released.size + 1

  // A commit is quick just when a large quorum, with the leader in it, has one history.
  claim (result == :quick) == (@agreeing(@released) >= quick_quorum(replica_count))

  // Failing that, it's slow just when a majority has the leader's history from the leader.
  claim (result == :slow) == (result != :quick and 2 * @agreeing(@confirmed) > replica_count)

  // No number of followers can commit anything by themselves.
  claim if @placement is none { result is none }

  leaders = (try @placement).history
  replicas = @released.size + 1
  if 1 + @released.count(vote => vote == leaders) >= quick_quorum(replicas) { return :quick }
  if 1 + @confirmed.count(vote => vote == leaders) >= majority(replicas) { return :slow }
  none
}

// Whether some follower released the request with a history other than the leader's.
pub fn Tally.has_mismatch(self) -> Bool {
  @placement is some(leaders)
    and @released.any(vote => vote is some(history) and history != leaders.history)
}

// A committed request. Nothing can make one without the replies that justify it.
pub type Commit {
  pub readonly placement: Placement,
  pub readonly route: Route,
  pub readonly replies: Tally,
}
  claim @replies.placement == @placement and @replies.route() == @route

pub fn Tally.commit(self) -> Commit? {
  claim (result is none) == (@route() is none)

  Commit { placement: try @placement, route: try @route(), replies: self }
}
