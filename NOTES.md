# Notes

## Open questions
- **Can the leader fail?** SPEC.md has no elections, so the leader is fixed and stays up. Followers
  may be down. The quick quorum is still sized so that a successor could recover a quick commit.
- **Does a bid count if it's placed before the hammer, but reaches the leader after the closing
  entry?** No: SPEC.md goes by the committed order. So two runs with different clock errors can have
  different winners, though no run changes what it has committed. The report counts such bids.
- **How large is a "large quorum"?** Large enough to be more than half of every majority: 3 of 3,
  4 of 5, 6 of 7.
- **What is a "valid" bid?** One for a lot in the catalog, at or above its reserve. There's no
  minimum raise, and of two equal bids the earlier in the committed order wins.

## Rules that must always hold
1. Once my bid is committed, its place in the order never changes and nobody else is given that
   place, whatever any clock says.
2. A bid commits quickly only if a large quorum, with the leader in it, has the same history.
   Otherwise it commits only when a majority has the leader's order.
3. Each lot goes to the highest valid bid committed before its closing entry.
4. A replica releases the bids that it holds in deadline order, and none before its deadline.
5. My bid is entered once, as I placed it, however late it is and however often it's sent.
6. Delay, loss and clock error only make me wait: while the leader and a majority are up, my bid
   commits.
