# Bids released by deadline

A simulator of a livestock auction whose replicas agree on the order of bids by deadline.

1. A **gateway**, at the ring or in a barn, probes its delay to each replica. It stamps each bid
   with a deadline that the slowest is likely to meet, and sends it to all of them.
2. Each **replica** holds the bid until its own clock reaches the deadline, appends it to its log,
   and replies with a digest of its history.
3. If a large quorum's histories match the leader's (3 of 3, 4 of 5, 6 of 7), the bid commits
   **quickly**, in one round trip.
4. The **leader** restamps a bid that arrives after a later one was released, and sends its order
   to the followers. A bid commits **slowly** once a majority has that order.

## Running it
`stet build` writes the program to tmp/main.

    tmp/main run                                       # winners, slow-path bids, holding times
    tmp/main run --jitter 20ms --clock-error 50ms --log    # with the whole committed order
    tmp/main run --replicas 5 --down 1 --loss 10 --seed 7
    tmp/main run --sale sale.txt --last-call --winners # a real sale, and only its winners
    tmp/main sweep                                     # one sale across delays and clock errors
    tmp/main run --help

The made-up sale, the network and the clocks all come from `--seed`. Clocks change only every few seconds,
so a short sale sees few of their errors, and a long one shows the trend better:

    $ tmp/main sweep --lots 100 --delay 20ms --jitter 3ms
    delay  jitter  clock error  quick  slow  restamped  missed the close  mean hold  mean commit
     20ms     3ms           0s   2898   202         18                55      7.0ms       60.7ms
     20ms     3ms          2ms   2906   194         14                57      7.1ms       61.0ms
     20ms     3ms         20ms   2454   646         15                59     20.0ms       80.5ms
     20ms     3ms        200ms   1326  1774         58               359    212.9ms      321.9ms

A bid **missed the close** if it was ordered after its lot's closing entry, whenever it was placed.
`run` gives one of three reasons for each slow commit:

| Reason | What happened |
|-|-|
| late, restamped | The leader had already released a later entry. |
| histories differed | A follower released it, but disagreed with the leader about what came before. |
| too few quick replies | A follower was down, got it late or had a slow clock, or its reply was lost or overtaken by the repair. |

A million bids take about 10 seconds and 2 GB. With 90% loss, each takes some 300 times as long. A
long sale is also much slower with a `--delay` of minutes, since a repair makes a follower hash its
unconfirmed entries again.

A wrong option or sale file exits with 2, and lost output with 3.

## Replaying a sale
`--sale FILE` replaces the made-up sale, in `run` or `sweep`:

    # Saturday's sale
    lot 2000 Angus steer
    lot 900 Pen of 3 Boer goats

    1s bid 1 1 201 1900
    2s bid 1 ring 101 2100
    2995ms bid 1 3 401 2400
    3s hammer 1
    4s bid 1 2 302 2500
    30s signoff 3
    1m bid 2 2 301 850
    1m30s hammer 2

| Line | Meaning |
|-|-|
| `lot RESERVE TITLE` | Lists the next lot, counting from 1. It must come before the lot is used. |
| `TIME bid LOT FROM PADDLE DOLLARS` | A bid from `ring`, or from a barn from 1 to `--barns`. |
| `TIME hammer LOT` | Each lot has exactly one. Lots may overlap, and bids may follow it. |
| `TIME signoff BARN` | A barn from 1 to `--barns` leaves for the day. No later line may be its bid or its signoff. |

TIME is true time since the sale opened, written as in the options, from 0s to 12h. It never goes
back, and equal times happen in the file's order. RESERVE, PADDLE and DOLLARS are whole numbers from
0 to 1000000000. Blank lines and those beginning with # are skipped. An error names the first wrong
line, or else the listing of the first lot without a hammer.

The nodes probe each other through the quiet stretches too. So 12 hours take about 3 seconds to
`run`, over 20 with no delay at all, and over a minute to `sweep`.

## A last call
Ordinarily the hammer places the closing entry at once, and that can overtake the barns' bids. Here
barn 3's $2,400, placed 5ms before the hammer, loses:

    $ tmp/main run --sale sale.txt --winners
    lot  stock                reserve   price  buyer             missed the close
      1  Angus steer           $2,000  $2,100  paddle 101, ring                 2
      2  Pen of 3 Boer goats     $900       -  not sold                         0

With `--last-call`, the ring stops taking bids on the lot at the hammer, and calls every barn. A barn
takes bids up to the moment that the call reaches it, and answers once they've committed. The ring
places the closing entry when it has every answer and its own bids have committed. A bid at a
gateway that has stopped is **turned away**, and never enters the order.

    $ tmp/main run --sale sale.txt --last-call --winners
    lot  stock                reserve   price  buyer               missed the close  turned away
      1  Angus steer           $2,000  $2,400  paddle 401, barn 3                 0            1
      2  Pen of 3 Boer goats     $900       -  not sold                           0            0

**It costs time at each close:** a round trip to the farthest barn, or longer while a bid has yet to
commit. Bids and other lots don't wait for it. `run` gives the time from a hammer until the ring
learns the result under "Last call", and `sweep` gives its mean as "mean close". For `--lots 1000`:

| Options | Mean | Longest |
|-|-:|-:|
| none, so no last call | 37ms | |
| `--last-call` | 125ms | 173ms |
| `--last-call --clock-error 200ms` | 640ms | 1.3s |
| `--last-call --loss 10` | 427ms | 968ms |
| `--last-call --loss 50` | 4.4s | 8.3s |

The ring never gives up on a barn, so the slowest one sets the time, until it signs off.

### Signing off
A barn that signs off sends word to the ring as soon as all of its bids have committed, so leaving
never costs it a bid. The word travels like any packet, and is repeated in case it's lost. Once the
ring has it, it neither calls that barn nor waits for it, even in a last call that's under way. On a
steady network with `--delay 30ms`, a lot closes in 130ms with three barns, in 110ms once barn 3 has
left, and in 30ms once all have.

The barn is still listed under "Gateways". Without `--last-call`, the line is checked and changes
nothing. The made-up sale has no signoffs.

## What's proved
These hold for any clock readings, however packets are delayed, reordered, lost or repeated.
- **Commits stay.** A commit is never taken back or moved. No two requests commit at the same place
  in the order, and no request at two places. A follower confirms only what the leader's log has.
- **Replies are true.** The leader's digest for an entry is that of its log up to there. Each vote
  that a gateway counts is for that request, and is the digest of a log that the follower it names
  really had. Two logs share a digest only if hashing them turns up a collision in SHA-256.
- **Quorums are real.** Every commit has the leader's reply. After a quick one, a large quorum holds
  the leader's log up to it, and keeps it, barring such a collision. After a slow one, a majority
  has confirmed that log, whatever the digests do.
- **The right bid wins.** The winner that a gateway is told of is the highest bid at or above the
  reserve that's before the closing entry in the leader's log, and the earliest of equals. A lot
  goes unsold only if there's no such bid.
- **Logs are in deadline order,** at the leader and at every follower, with ties by gateway and then
  by the order of sending. A replica releases nothing before its own clock reaches the deadline,
  and when it's asked to release, it keeps nothing that's due.
- **A bid is entered as it was placed.** Each entry in the leader's log, and in a receipt, is a
  request that was placed at the gateway it names. Only its deadline can differ, by being later. No
  request is in that log twice, or has two receipts. The leader holds a new request with its own
  stamp, unless a later one has been released.
- **No node forgets a bid.** A gateway keeps one that it took pending until it has a receipt. Once it
  reaches the leader, it's held or in the log. A follower holds one that's in time until its log has
  passed it.
- **With a last call, no bid misses the close.** If a lot's closing entry is in the leader's log,
  every bid that any gateway took on that lot is there before it. A lot has at most one closing
  entry, and none before its hammer. That holds whenever the barns sign off.
- **No close waits for a barn that has left.** Once the ring has word of a signoff, it doesn't call
  that barn. After a lot's hammer, it has placed the closing entry unless one of its own bids on the
  lot has yet to commit, or it awaits a barn whose signoff it has no word of.
- **Only late bids are turned away.** Every bid placed before its lot's hammer is taken, unless its
  barn has signed off, and without a last call every bid is. The ring stops at the hammer, and a barn
  when it hears the call or signs off. A bid at a gateway that has stopped sends nothing and changes
  nothing.

## Where the proofs stop
- Nodes are taken to be honest and to keep their memory, and the leader never changes.
- They're about steps that finish, and don't rule out a panic or running out of memory. Indexes and
  arithmetic that the compiler can't show to be safe are checked at run time.
- They end at `Cluster.step`, and say what can't happen, not that anything will.

## What's only tested
- Every bid that's taken does commit, and every lot does close, while the leader and a majority are
  up. An adversary that makes up schedules and clock readings checks this, and so do simulated sales
  on generated networks.
- The ring calls the barns at once, calls again, and closes as soon as it may.
- A barn sends word of its signoff as soon as it may, and again until it gets through. Without a last
  call, a sale prints the same with or without its signoffs.
- Whether a bid is told that it's leading, outbid, below the reserve or too late.
- The simulator gives the cluster the sale's bids and each node's own clock, and wakes a replica at
  each deadline. A bid comes before a call that reaches its barn at the same moment.
- The options, reading a sale file, the delay estimates, the simulated network and clocks, the
  timings, the reasons for slow commits, and the printed tables.

## The code
The nodes' rules are in src/gateway.stet (with src/last_call.stet), src/leader.stet and
src/follower.stet. Each takes a message and a clock reading, and returns packets. src/cluster.stet
joins them and has the claims about the whole system, and src/simulation.stet drives that. NOTES.md
has the rules that must always hold, and the smaller ones.
