# Bids released by deadline

A simulator of a livestock auction whose replicas agree on the order of bids by deadline.

1. A **gateway**, at the ring or in a barn, probes its delay to each replica. It stamps each bid
   with a deadline that the slowest is likely to meet, and sends it to all of them.
2. Each **replica** holds the bid until its own clock reaches the deadline, appends it to its log,
   and replies with a digest of its history.
3. If a large quorum's histories match the leader's (3 of 3, 4 of 5, 6 of 7), the bid commits
   **quickly**. That can take just one round trip and the hold. But "quick" says only that the
   histories matched, even if the bid was sent again, so it can take longer than a slow commit.
4. The **leader** restamps a bid that arrives after a later one was released, and sends its order
   to the followers. A bid commits **slowly** once a majority has that order.

## Running it
`stet build` writes the program to tmp/main.

    tmp/main run                                       # winners, slow-path bids, holding times
    tmp/main run --jitter 20ms --clock-error 50ms --log    # with the whole committed order
    tmp/main run --replicas 5 --down 1 --loss 10 --seed 7
    tmp/main run --sale sale.txt --last-call --winners # a real sale, and only its winners
    tmp/main sweep                                     # one sale across delays and clock errors
    tmp/main run --help

The made-up sale, the network and the clocks all come from `--seed`. Clocks change only every few seconds,
so a short sale sees few of their errors, and a long one shows the trend better:

    $ tmp/main sweep --lots 100 --delay 20ms --jitter 3ms
    delay  jitter  clock error  quick  slow  restamped  missed the close  mean hold  mean commit
     20ms     3ms           0s   2898   202         18                55      7.0ms       60.7ms
     20ms     3ms          2ms   2906   194         14                57      7.1ms       61.0ms
     20ms     3ms         20ms   2420   680         26                59     19.8ms       80.6ms
     20ms     3ms        200ms   1326  1774         58               359    212.9ms      321.9ms

If a lot's highest bids are equal, the first of them in the committed order settles which gateway
has the buyer, and the one that this gateway took first wins. Between gateways, nothing can tell who
was first, so the later of two equal bids may still win.

A bid **missed the close** if it was ordered after its lot's closing entry, whenever it was placed.
`run` gives one of three reasons for each slow commit:

| Reason | What happened |
|-|-|
| late, restamped | The leader had already released a later entry. |
| histories differed | A follower released it, but disagreed with the leader about what came before. |
| too few quick replies | A follower was down, got it late or had a slow clock, or its reply was lost or overtaken by the repair. |

A million bids take about 10 seconds and 2 GB. With 90% loss, each takes some 300 times as long. A
long sale is also much slower with a `--delay` of minutes, since a repair makes a follower hash its
unconfirmed entries again.

A wrong option or sale file exits with 2, and lost output with 3, even if it's only the help.

## Replaying a sale
`--sale FILE` replaces the made-up sale, in `run` or `sweep`:

    # Saturday's sale
    lot 2000 Angus steer
    lot 900 Pen of 3 Boer goats

    1s bid 1 1 201 1900
    2s bid 1 ring 101 2100
    2995ms bid 1 3 401 2400
    3s hammer 1
    4s bid 1 2 302 2500
    30s signoff 3
    1m bid 2 2 301 850
    1m30s hammer 2

| Line | Meaning |
|-|-|
| `lot RESERVE TITLE` | Lists the next lot, counting from 1. It must come before the lot is used. |
| `TIME bid LOT FROM PADDLE DOLLARS` | A bid from `ring`, or from a barn from 1 to `--barns`. |
| `TIME hammer LOT` | Each lot has exactly one. Lots may overlap, and bids may follow it. |
| `TIME signoff BARN` | A barn from 1 to `--barns` leaves for the day. No later line may be its bid or its signoff. |

TIME is true time since the sale opened, written as in the options, from 0s to 12h. It never goes
back, and equal times happen in the file's order. RESERVE, PADDLE and DOLLARS are whole numbers from
0 to 1000000000. Blank lines and those beginning with # are skipped. An error names the first wrong
line, or else the listing of the first lot without a hammer.

The nodes probe each other through the quiet stretches too. So 12 hours take about 3 seconds to
`run`, over 20 with no delay at all, and over a minute to `sweep`.

## A last call
Ordinarily the hammer places the closing entry at once, and that can overtake the barns' bids. Here
barn 3's $2,400, placed 5ms before the hammer, loses:

    $ tmp/main run --sale sale.txt --winners
    lot  stock                reserve   price  buyer             missed the close
      1  Angus steer           $2,000  $2,100  paddle 101, ring                 2
      2  Pen of 3 Boer goats     $900       -  not sold                         0

With `--last-call`, the ring stops taking bids on the lot at the hammer, and calls every barn. A barn
takes bids up to the moment that the call reaches it, and answers once they've committed. The ring
places the closing entry when it has every answer and its own bids have committed. A bid at a
gateway that has stopped is **turned away**, and never enters the order.

    $ tmp/main run --sale sale.txt --last-call --winners
    lot  stock                reserve   price  buyer               missed the close  turned away
      1  Angus steer           $2,000  $2,400  paddle 401, barn 3                 0            1
      2  Pen of 3 Boer goats     $900       -  not sold                           0            0

**It costs time at each close:** a round trip to the farthest barn, or longer while a bid has yet to
commit. Bids and other lots don't wait for it. `run` gives the time from a hammer until the ring
learns the result under "Last call", and `sweep` gives its mean as "mean close". For `--lots 1000`:

| Options | Mean | Longest |
|-|-:|-:|
| none, so no last call | 37ms | |
| `--last-call` | 125ms | 173ms |
| `--last-call --clock-error 200ms` | 640ms | 1.3s |
| `--last-call --loss 10` | 421ms | 940ms |
| `--last-call --loss 50` | 4.4s | 8.3s |

The ring never gives up on a barn, so the slowest one sets the time, until it signs off.

### Signing off
A barn that signs off sends word to the ring as soon as all of its bids have committed, so leaving
never costs it a bid. The word travels like any packet, and is repeated in case it's lost. Once the
ring has it, it neither calls that barn nor waits for it, even in a last call that's under way. On a
steady network with `--delay 30ms`, a lot closes in 130ms with three barns, in 110ms once barn 3 has
left, and in 30ms once all have.

The barn is still listed under "Gateways". Without `--last-call`, the line is checked and changes
nothing. The made-up sale has no signoffs.

## What's proved
These hold for any clock readings, however packets are delayed, reordered, lost or repeated. An
*entry* is a bid or a lot's close, and *the order* is the leader's log of entries.
- **Commits stay.** A commit is never taken back or moved. No two entries commit at the same place
  in the order, and no entry at two places. A follower confirms only what's in the order.
- **Replies are true.** Each reply that a gateway counts is for that entry, and has the digest of a
  log that the replica it names really had. Two different logs share a digest only if hashing them
  turns up a collision in SHA-256.
- **Quorums are real.** Every commit has the leader's reply. After a quick one, a large quorum holds
  the order up to that entry, and keeps it, barring such a collision. After a slow one, a majority
  has confirmed the order up to there, whatever the digests do.
- **The highest bid ordered before the close wins,** if it's at or above the reserve. A lot goes
  unsold only if there's no such bid. If several are equal, the first in the order settles the
  gateway, and the one of them that this gateway took first wins.
- **Every replica's log is in deadline order,** with ties by gateway and then by the order of
  sending. A restamped entry goes by its new deadline.
- **Nothing is released early.** A replica holds an entry until its own clock reaches the deadline,
  and when it's woken, it releases all that's due. A follower may take the leader's repair sooner.
- **A bid is entered as it was placed,** from the gateway that took it, and is never entered or
  committed twice. Only its deadline can differ, by being later. The leader restamps it only if it
  has already released an entry that belongs after it.
- **No node forgets a bid.** A gateway keeps one that it took until it learns of the commit. Once a
  bid reaches the leader, it's held or in the order. A follower holds one that's in time until its
  log has passed it.
- **With a last call, no bid misses the close.** Every bid that any gateway took on a lot is ordered
  before its close, whenever the barns sign off. A lot closes at most once, and not before its
  hammer.
- **Once the ring has word of a signoff, it neither calls that barn nor waits for it.** After a
  hammer, only two things can keep the ring from placing the close: a bid of its own on that lot
  that has yet to commit, or a barn whose signoff it has no word of.
- **Only late bids are turned away.** Without a last call, every bid is taken. With one, so is every
  bid placed before its lot's hammer, unless its barn has signed off. The ring stops taking bids at
  the hammer, and a barn when it hears the call or signs off. A bid that's turned away sends nothing
  and changes nothing.

Of the command itself, it's proved that **if writing the report or the help fails, it exits with
3,** and that it exits with 0 only once its output is written.

## Where the proofs stop
- The order isn't always the one in which bids were placed, so delay, loss and clock error can
  change who wins. A bid placed after the hammer can win. Without a last call, a higher bid placed
  before the hammer can lose, and so can an equal one that the winner's gateway took first. Of two
  equal bids at different gateways, the later can win even with a last call.
- They say what can't happen, not that anything will, or how soon. So the ring may still wait for a
  barn that has signed off, while that barn's bids commit and its word is on the way.
- Nodes are taken to be honest and to keep their memory, and the leader never changes.
- They don't rule out a crash, such as from an overflow or running out of memory.
- They don't cover the simulator that drives the nodes, or the text that it prints.

## What's only tested
- Every bid that's taken does commit, and every lot does close, while the leader and a majority are
  up. An adversary that makes up schedules and clock readings checks this, and so do simulated sales
  on generated networks.
- The ring calls the barns at once, calls again, and closes as soon as it may.
- A barn sends word of its signoff as soon as it may, and again until it gets through. Without a last
  call, a sale prints the same with or without its signoffs.
- Whether a bid is told that it's leading, outbid, below the reserve or too late.
- Each node is given its own bids, packets and clock, and a replica is woken at each deadline. A bid
  comes before a call that reaches its barn at the same moment.
- When clocks have no error, an entry that reaches a replica by its deadline, even just as it comes,
  is on time there, and the leader doesn't restamp it.
- The options, reading a sale file, the delay estimates, the simulated network and clocks, the
  timings, the reasons for slow commits, and the printed tables.

## The code
The nodes' rules are in src/gateway.stet (with src/last_call.stet), src/leader.stet and
src/follower.stet. Each takes a message and a clock reading, and returns packets. src/cluster.stet
joins them and has the claims about the whole system, and src/simulation.stet drives that. NOTES.md
has the rules that must always hold, and the smaller ones.
