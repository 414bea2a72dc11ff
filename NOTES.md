# Notes

## Open questions
- **Can the leader fail?** SPEC.md has no elections, so the leader is fixed and stays up. Followers
  may be down. The quick quorum is still sized so that a successor could recover a quick commit.
- **Does a bid count if it's placed before the hammer, but ordered after the closing entry?** No,
  even if it reached the leader first and a fast clock stamped it later: SPEC.md goes by the
  committed order. So two runs with different clock errors can have different winners, though no run
  changes what it has committed. The report counts such bids. The ring could instead stamp its
  closing entry further ahead, to give the barns time.
- **Can a bid that's placed after the hammer win?** Yes, if the closing entry is lost or late, and
  the bid is ordered first. The made-up sale has no such bids.
- **Who may close a lot?** The replicas take a closing entry from any gateway, though only the ring
  sends one. They could refuse a barn's.
- **Should a stamp have a limit?** It has none, so one clock reading that's a year ahead holds up
  that gateway's later bids for a year, and one at the very last Moment can make the leader panic.
  The simulator's clocks are never more than an hour out. The leader could restamp such a bid.
- **Must a follower hold a repair until its deadline?** It takes the leader's repair at once, even
  if its own clock is behind. Rule 4 is about what it releases by itself. Waiting would let one slow
  clock hold up the slow path too.
- **Should the size of a whole run have a limit?** Each count has one, but `--lots` times `--bids`
  doesn't, so a sale that's too large runs out of memory and isn't refused.
- **How large is a "large quorum"?** Large enough to be more than half of every majority: 3 of 3,
  4 of 5, 6 of 7.
- **What is a "valid" bid?** One for a lot in the catalog, at or above its reserve. There's no
  minimum raise, and of two equal bids the earlier in the committed order wins.

## Rules that must always hold
1. Once my bid is committed, its place in the order never changes and nobody else is given that
   place, whatever any clock says.
2. A bid commits quickly only if a large quorum, with the leader in it, has the same history.
   Otherwise it commits only when a majority has the leader's order.
3. Each lot goes to the highest valid bid committed before its closing entry.
4. A replica releases the bids that it holds in deadline order, and none before its deadline.
5. My bid is entered once, as I placed it, however late it is and however often it's sent.
6. While the leader and a majority are up, my bid commits, whatever the delay, loss and clock error.
   They can still make it miss the close.

## Other rules
- A gateway's deadline is always ahead of its own clock, and never before its previous deadline.
  Equal deadlines are ordered by gateway, with the ring first, and then by the order of sending.
- A bid that misses its deadline keeps its stamp if nothing later has been released yet.
- With one replica, every commit is quick, even of a bid that was restamped.
- Winners are listed in the order that their lots closed, which may not be the catalog's.
- A closing entry is stamped by the ring like any bid, and may be late and restamped too.
- A request that hasn't committed is sent again, with the same stamp, at its third tick and at each
  one after. Ticks are apart by 10ms, four delays, two jitters and the clock error.
- The ring is half of `--delay` from the replicas, and the barns from one to two times it. Jitter is
  exponential. Every 1 to 5 seconds, each clock jumps to a new error within `--clock-error`.
- Holding time is true time from an entry's first arrival to its release. A follower's figures leave
  out the entries that it got from the leader's repair instead.
- Options are refused if the run could never end (no majority is up) or is far beyond practical:
  more than 90% loss, a time over an hour, or a count over a million.
