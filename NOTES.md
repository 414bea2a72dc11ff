# Notes

## Open questions
- May a close be restamped though it meets its deadline, if it was waiting for a barn's bid with
  the same deadline? This takes a last call, no delay and some clock error. The close would rank
  first, against rule 7, so the close is restamped by 1us and the bid counts.

## Rules that must always hold
1. Once my bid is committed, its place in the order never changes and nobody else is given that
   place, whatever any clock says.
2. A bid commits quickly only if a large quorum, with the leader in it, has the same history.
   Otherwise it commits only when a majority has the leader's order.
3. Each lot goes to a highest valid bid ordered before its closing entry, and never to one whose
   gateway took an equal bid earlier that's also ordered before that close.
4. A replica releases the bids that it holds in deadline order, and none before its deadline.
5. My bid is entered once, as I placed it, however late it is and however often it's sent. Or else a
   last call turns it away, and it's never entered.
6. While the leader and a majority are up, a bid that my gateway takes commits, whatever the delay,
   loss and clock error. Without a last call, they can still make it miss the close.
7. With a last call, every bid that a gateway takes is ordered before its lot's closing entry,
   whatever the delay, loss and clocks. So no bid placed before the hammer misses the close.
8. While the leader and a majority are up, every lot closes, once.
9. Once the ring has word that a barn has signed off, it doesn't call that barn, and no lot's close
   waits for it.
10. A signoff changes nothing without a last call, and the rules for signoffs change nothing in a
    sale that has none.
11. When clocks have no error, an entry that reaches the leader by its deadline is never restamped.
12. Lost output exits with 3.

## Other rules
- The leader is fixed and stays up. Followers may be down.
- A large quorum is more than half of every majority, so that a successor could recover a quick
  commit.
- A valid bid is for a lot in the catalog, at or above its reserve. There's no minimum raise.
- Of a lot's highest valid bids before the close, the first in the order settles which gateway has
  the buyer. Of that gateway's bids among them, the one that it took first wins.
- A bid's result is "leading" if it would win were its lot to close right after it. Earlier entries
  keep their results, so two equal bids may both be "leading".
- Without a last call, the hammer places the closing entry at once, and only the committed order
  counts. A bid placed before the hammer can miss the close, and one placed after it can win.
- The replicas take a closing entry from any gateway, though only the ring sends one.
- A follower takes the leader's repair at once, even before its deadline. Rule 4 is about what it
  releases by itself.
- A stamp has no limit, so one wild clock reading holds up that gateway's later bids, and one at the
  very last Moment can make the leader panic. The simulator's clocks are at most an hour out.
- A gateway's deadline is always ahead of its own clock, and never before its previous deadline.
  Equal deadlines are ordered by gateway, with the ring first, and then by the order of sending.
- A bid or close that reaches a replica just as its deadline comes is on time there, and takes its
  place by that rule.
- A bid that misses its deadline keeps its stamp if nothing later has been released yet.
- With one replica, every commit is quick, even of a bid that was restamped.
- Winners are listed in the order that their lots closed, which may not be the catalog's.
- A closing entry is stamped by the ring like any bid, and may be late and restamped too.
- A request that hasn't committed is sent again, with the same stamp, at its third tick and at each
  one after. Ticks are apart by 10ms, four delays, two jitters and the clock error.
- The ring is half of `--delay` from the replicas, and the barns from one to two times it. Jitter is
  exponential. Every 1 to 5 seconds, each clock jumps to a new error within `--clock-error`.
- Holding time is true time from an entry's first arrival to its release. A follower's figures leave
  out the entries that it got from the leader's repair instead.
- Options are refused if the run could never end (no majority is up) or is far beyond practical:
  more than 90% loss, a time over an hour, or a count over a million.
- `--lots` times `--bids` has no limit, and nor has a sale file's size, so a sale that's too large
  runs out of memory.
- A barn answers a last call once its own bids on that lot have committed, and again whenever it's
  called after that. At each tick, the ring calls every barn that has neither answered nor
  sent word of a signoff.
- A barn that has signed off still sends its bids again until they commit, and answers any call that
  reaches it. It holds back word of its signoff until they have all committed, and then repeats it
  at each tick in place of its probes, since the ring doesn't reply.
- A signoff needs no lot, so it may come before the first is listed.
- If word of a signoff frees several lots at once, the ring places their closes in the order of
  their hammers. Any of those may be restamped, so the lots may close in another order.
- In a sale file, any run of spaces or tabs parts two words, and those at either end of a line are
  ignored, even before a #. A number is digits alone. A lot needs a title, in UTF-8.
- A sale file with no lots is refused without a line number.
- Bids that are turned away are listed in the order that they were placed.
