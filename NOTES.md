# Notes

## Open questions
There are none.

## Rules that must always hold
1. Once my bid is committed, its place in the order never changes and nobody else is given that
   place, whatever any clock says.
2. A bid commits quickly only if a large quorum, with the leader in it, has the same history.
   Otherwise it commits only when a majority has the leader's order.
3. Each lot goes to a highest valid bid ordered before its closing entry. If several are equal, the
   first of them in the order settles which gateway has the buyer, and the one of them that this
   gateway took first wins.
4. A replica releases the bids that it holds in deadline order, and none before its deadline. A
   follower takes the leader's repair at once, which isn't a release.
5. My bid is entered once, as I placed it, however late it is and however often it's sent. Or else a
   last call turns it away, and it's never entered.
6. While the leader and a majority are up, every bid that a gateway takes commits, and every lot
   closes once, whatever the delay, loss and clock error.
7. With a last call, every bid that a gateway takes is ordered before its lot's closing entry,
   whatever the delay, loss and clocks. So no bid placed before the hammer misses the close. This
   comes before rule 8, so a close that meets its deadline may be restamped to follow a bid that it
   waited for.
8. Equal deadlines are ordered by gateway, with the ring first, and then by the order of sending. An
   entry that reaches a replica just as its deadline comes is on time there, and takes its place by
   that rule. When clocks have no error, one that reaches the leader by its deadline is never
   restamped.
9. Once the ring has word that a barn has signed off, it doesn't call that barn, and no lot's close
   waits for it. Without a last call, a signoff changes nothing.
10. Lost output exits with 3.

## Other rules
### The auction
- A valid bid is for a lot in the catalog, at or above its reserve. There's no minimum raise.
- A bid's result is "leading" if it would win were its lot to close right after it. Earlier entries
  keep their results, so two equal bids may both be "leading".

### Stamps and commits
- The leader stays up, and only followers may be down.
- A large quorum is more than half of every majority, so that a successor could recover a quick
  commit. With one replica, every commit is quick, even of a bid that was restamped.
- A gateway's deadline is always ahead of its own clock, and never before its previous deadline.
- A stamp has no limit, so one wild clock reading holds up that gateway's later bids, and one at the
  very last Moment can make the leader panic. The simulator's clocks are at most an hour out.
- A closing entry is stamped like any bid, and may be late and restamped too. The replicas take one
  from any gateway, though only the ring sends one.
- A request that hasn't committed is sent again, with the same stamp, at its third tick and at each
  one after. Ticks are apart by 10ms, four delays, two jitters and the clock error.

### Last calls and signoffs
- At each tick, the ring calls every barn that has neither answered nor sent word of a signoff. A
  barn that has answered does so again whenever it's called.
- A barn that has signed off still sends its bids again until they commit, and answers any call that
  reaches it. It then repeats its word at each tick in place of its probes, since the ring doesn't
  reply.
- If word of a signoff frees several lots at once, the ring places their closes in the order of
  their hammers. Any of those may be restamped, so the lots may close in another order.

### The simulator and its report
- The ring is half of `--delay` from the replicas, and the barns from one to two times it. Jitter is
  exponential. Every 1 to 5 seconds, each clock jumps to a new error within `--clock-error`.
- Winners are listed in the order that their lots closed, which may not be the catalog's. Bids that
  are turned away are listed in the order that they were placed.
- Holding time is true time from an entry's first arrival to its release. A follower's figures leave
  out the entries that it got from the leader's repair instead.

### Options and sale files
- Options are refused if the run could never end (no majority is up) or is far beyond practical:
  more than 90% loss, a time over an hour, or a count over a million.
- `--lots` times `--bids` has no limit, and nor has a sale file's size, so a sale that's too large
  runs out of memory.
- In a sale file, any run of spaces or tabs parts two words, and those at either end of a line are
  ignored, even before a #. A number is digits alone. A lot needs a title, in UTF-8.
- A signoff needs no lot, so it may come before the first is listed.
- A sale file with no lots is refused without a line number.
