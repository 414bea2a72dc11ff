# Bids released by deadline

This program simulates a livestock auction that takes bids both at the ring, where the auctioneer
is, and in remote barns. Several servers, called replicas, keep the record, and must agree on the
order of the bids. Use it to see how a slow network, lost packets and wrong clocks change who wins
each lot, and how long a bidder waits for an answer. It can make up a sale, or replay a real one
from a file. It all runs in one process, and uses no real network.

## Running it
Build the program in this folder, and then run a made-up sale of six lots:

    $ stet build
    $ tmp/main run
    Seed 1: 3 replicas, 0 down. A quick commit needs 3, and a slow one 2.
    Delay 20ms, jitter 3ms, clock error 2ms, loss 0%.

    Winners
    lot  stock            reserve   price  buyer               missed the close
      1  Angus steer       $2,000  $2,585  paddle 107, ring                   0
      2  Hereford heifer   $1,700  $2,020  paddle 208, barn 1                 2
      3  Jersey cow        $1,650  $2,730  paddle 403, barn 3                 2
      4  Suffolk ram       $1,100  $1,560  paddle 304, barn 2                 1
      5  Charolais bull    $1,900  $2,870  paddle 402, barn 3                 3
      6  Boer goats        $1,350  $1,960  paddle 202, barn 1                 1

    Slow path
    entry  from    request                          result              took  why
       39  barn 3  paddle 402 bids $1,535 on lot 2  below reserve     97.2ms  too few quick replies
       40  ring    paddle 105 bids $1,580 on lot 2  below reserve     51.1ms  histories differed
       41  ring    paddle 107 bids $1,610 on lot 2  below reserve     51.7ms  histories differed
       42  barn 2  paddle 301 bids $1,605 on lot 2  below reserve     85.8ms  histories differed
       96  barn 1  paddle 204 bids $1,005 on lot 4  below reserve     66.8ms  histories differed
       97  barn 1  paddle 206 bids $985 on lot 4    below reserve     70.2ms  late, restamped
       98  ring    paddle 108 bids $1,030 on lot 4  below reserve     54.0ms  histories differed
       99  barn 2  paddle 303 bids $1,030 on lot 4  below reserve     89.6ms  histories differed
      152  ring    close lot 5                      sold              53.1ms  histories differed
      153  ring    paddle 108 bids $2,975 on lot 5  missed the close  58.6ms  late, restamped
      154  barn 3  paddle 406 bids $2,900 on lot 5  missed the close  99.9ms  histories differed
      155  barn 1  paddle 201 bids $3,015 on lot 5  missed the close  69.2ms  histories differed
      156  ring    paddle 103 bids $1,145 on lot 6  below reserve     51.0ms  too few quick replies
      157  ring    paddle 107 bids $1,180 on lot 6  below reserve     50.2ms  histories differed
      158  ring    paddle 105 bids $1,180 on lot 6  below reserve     47.6ms  histories differed
      159  ring    paddle 102 bids $1,260 on lot 6  below reserve     53.5ms  histories differed
    16 of 186 took the slow path.

    Time spent holding
    replica     released   mean  longest     total
    leader           186  5.9ms   12.7ms  1094.2ms
    follower 1       186  6.7ms   13.3ms  1250.6ms
    follower 2       184  7.9ms   14.6ms  1453.3ms

    Gateways
    gateway  quick  slow  mean stamp ahead  mean commit
    ring        38     9            18.9ms       38.6ms
    barn 1      48     3            27.1ms       55.5ms
    barn 2      43     2            37.2ms       70.7ms
    barn 3      41     2            46.0ms       85.0ms

- **Winners** says who bought each lot. A bid **missed the close** if it was ordered after its lot's
  closing entry, whenever it was placed.
- **Slow path** lists the bids and closes that the replicas didn't agree on at once, and says why.
- **Time spent holding** says how long each replica kept entries waiting for their deadlines.
- **Gateways** says how far ahead the ring and each barn set those deadlines, and how long they
  waited for a commit, which is when an entry's place in the order becomes final.

Options change the network, the replicas and what's printed:

    tmp/main run --jitter 20ms --clock-error 50ms --log    # This adds the whole committed order.
    tmp/main run --replicas 5 --down 1 --loss 10 --seed 7
    tmp/main run --help                                    # This lists every option.

A wrong option or sale file exits with 2, and lost output with 3, even if it's only the help.

`sweep` runs one sale across several delays and clock errors, and prints a row for each. The made-up
sale, the network and the clocks all come from `--seed`. Clocks change only every few seconds, so a
short sale sees few of their errors, and a long one shows the trend better:

    $ tmp/main sweep --lots 100 --delay 20ms --jitter 3ms
    delay  jitter  clock error  quick  slow  restamped  missed the close  mean hold  mean commit
     20ms     3ms           0s   2898   202         18                55      7.0ms       60.7ms
     20ms     3ms          2ms   2906   194         14                57      7.1ms       61.0ms
     20ms     3ms         20ms   2420   680         26                59     19.8ms       80.6ms
     20ms     3ms        200ms   1326  1774         58               359    212.9ms      321.9ms

## How it works
One replica is the leader, whose order is the one that counts, and the others are its followers.
1. A **gateway**, at the ring or in a barn, probes its delay to each replica. It stamps each bid
   with a deadline that the slowest is likely to meet, and sends it to all of them.
2. Each **replica** holds the bid until its own clock reaches the deadline, appends it to its log,
   and replies with a digest of its history.
3. If a large quorum's histories match the leader's (3 of 3, 4 of 5, 6 of 7), the bid commits
   **quickly**. That can take just one round trip and the hold. But "quick" says only that the
   histories matched, even if the bid was sent again, so it can take longer than a slow commit.
4. The **leader** restamps a bid that arrives after a later one was released, and sends its order
   to the followers. A bid commits **slowly** once a majority has that order.

`run` gives one of three reasons for each slow commit:

| Reason | What happened |
|-|-|
| late, restamped | The leader had already released a later entry. |
| histories differed | A follower released it, but disagreed with the leader about what came before. |
| too few quick replies | A follower was down, got it late or had a slow clock, or its reply was lost or overtaken by the repair. |

If a lot's highest bids are equal, the first of them in the committed order settles which gateway
has the buyer, and the one that this gateway took first wins. Between gateways, nothing can tell who
was first, so the later of two equal bids may still win.

## Replaying a sale
`--sale FILE` replaces the made-up sale, in `run` or `sweep`. Save these lines as sale.txt in this
folder, since the examples below use it:

    # Saturday's sale
    lot 2000 Angus steer
    lot 900 Pen of 3 Boer goats

    1s bid 1 1 201 1900
    2s bid 1 ring 101 2100
    2995ms bid 1 3 401 2400
    3s hammer 1
    4s bid 1 2 302 2500
    30s signoff 3
    1m bid 2 2 301 850
    1m30s hammer 2

Then replay it, and print only the winners:

    $ tmp/main run --sale sale.txt --winners
    lot  stock                reserve   price  buyer             missed the close
      1  Angus steer           $2,000  $2,100  paddle 101, ring                 2
      2  Pen of 3 Boer goats     $900       -  not sold                         0

| Line | Meaning |
|-|-|
| `lot RESERVE TITLE` | This lists the next lot, counting from 1. It must come before the lot is used. |
| `TIME bid LOT FROM PADDLE DOLLARS` | A bid is placed from `ring`, or from a barn from 1 to `--barns`. |
| `TIME hammer LOT` | The hammer falls, exactly once for each lot. Lots may overlap, and bids may follow it. |
| `TIME signoff BARN` | A barn from 1 to `--barns` leaves for the day. No later line may be its bid or its signoff. |

TIME is true time since the sale opened, written as in the options, from 0s to 12h. It never goes
back, and equal times happen in the file's order. RESERVE, PADDLE and DOLLARS are whole numbers from
0 to 1000000000. Blank lines and those beginning with # are skipped. An error names the first wrong
line, or else the listing of the first lot without a hammer.

## A last call
Ordinarily the hammer places the closing entry at once, and that can overtake bids that are still on
their way. That's why barn 3's $2,400 lost above, though it was placed 5ms before the hammer.

With `--last-call`, the ring stops taking bids on the lot at the hammer, and calls every barn. A
barn takes bids up to the moment that the call reaches it, and answers once they've committed. The
ring places the closing entry when it has every answer and its own bids have committed. A bid at a
gateway that has stopped is **turned away**, and never enters the order.

    $ tmp/main run --sale sale.txt --last-call --winners
    lot  stock                reserve   price  buyer               missed the close  turned away
      1  Angus steer           $2,000  $2,400  paddle 401, barn 3                 0            1
      2  Pen of 3 Boer goats     $900       -  not sold                           0            0

**It costs time at each close:** a round trip to the farthest barn, or longer while a bid has yet to
commit. Bids and other lots don't wait for it. `run` gives the time from a hammer until the ring
learns the result under "Last call", and `sweep` gives its mean as "mean close". For `--lots 1000`:

| Options | Mean | Longest |
|-|-:|-:|
| none, so no last call | 37ms | |
| `--last-call` | 125ms | 173ms |
| `--last-call --clock-error 200ms` | 640ms | 1.3s |
| `--last-call --loss 10` | 421ms | 940ms |
| `--last-call --loss 50` | 4.4s | 8.3s |

The ring never gives up on a barn, so the slowest one sets the time, until it signs off.

### Signing off
A barn that signs off sends word to the ring as soon as all of its bids have committed, so leaving
never costs it a bid. The word travels like any packet, and is repeated in case it's lost. Once the
ring has it, it neither calls that barn nor waits for it, even in a last call that's under way. On a
steady network with `--delay 30ms`, a lot closes in 130ms with three barns, in 110ms once barn 3 has
left, and in 30ms once all have.

The barn is still listed under "Gateways". Without `--last-call`, the line is checked and changes
nothing. The made-up sale has no signoffs.

## Limits
The order isn't always the one in which bids were placed, so delay, loss and clock error can change
who wins:
- Without a last call, a higher bid placed before the hammer can lose, and so can an equal one that
  the winner's gateway took first. Even the ring's own bid can lose to its hammer, and a bad clock
  can cost a bid that was placed long before it.
- With a last call, a farther barn has longer to bid, and so has one whose call is lost.
- Either way, a bid placed after the hammer can win, and so can the later of two equal bids at
  different gateways.

Some runs take a long time:
- A million bids take about 10 seconds and 2 GB. With 90% loss, each takes some 300 times as long.
- The nodes probe each other through a sale's quiet stretches too. So 12 hours take about 3 seconds
  to `run`, over 20 with no delay at all, and over a minute to `sweep`.
- Quiet stretches cost more with more barns, more replicas and a shorter delay. An 8-hour sale with
  30 barns takes about 12 seconds to `run`, and minutes with `--replicas 7 --delay 1ms --jitter 0s`.
- A long sale is much slower with a `--delay` of minutes, since a repair makes a follower hash its
  unconfirmed entries again.

## What's proved
`stet prove` proves the rules below for any clock readings, however packets are delayed, reordered,
lost or repeated. An *entry* is a bid or a lot's close, and *the order* is the leader's log of
entries.
- **Commits stay.** A commit is never taken back or moved. No two entries commit at the same place
  in the order, and no entry at two places. A follower confirms only what's in the order.
- **Replies are true.** Each reply that a gateway counts is for that entry, and has the digest of a
  log that the replica it names really had. Two different logs share a digest only if hashing them
  turns up a collision in SHA-256.
- **Quorums are real.** Every commit has the leader's reply. After a quick one, a large quorum holds
  the order up to that entry, and keeps it, barring such a collision. After a slow one, a majority
  has confirmed the order up to there, whatever the digests do.
- **The highest bid ordered before the close wins,** if it's at or above the reserve. A lot goes
  unsold only if there's no such bid. If several are equal, the first in the order settles the
  gateway, and the one of them that this gateway took first wins.
- **Every replica's log is in deadline order,** with ties by gateway and then by the order of
  sending. A restamped entry goes by its new deadline.
- **Nothing is released early.** A replica holds an entry until its own clock reaches the deadline,
  and when it's woken, it releases all that's due. A follower may take the leader's repair sooner.
- **A bid is entered as it was placed,** from the gateway that took it, and is never entered or
  committed twice. Only its deadline can differ, by being later. The leader restamps it only if it
  has already released an entry that belongs after it.
- **No node forgets a bid.** A gateway keeps one that it took until it learns of the commit. Once a
  bid reaches the leader, it's held or in the order. A follower holds one that's in time until its
  log has passed it.
- **With a last call, no bid misses the close.** Every bid that any gateway took on a lot is ordered
  before its close, whenever the barns sign off. A lot closes at most once, and not before its
  hammer.
- **Once the ring has word of a signoff, it neither calls that barn nor waits for it.** After a
  hammer, only two things can keep the ring from placing the close: a bid of its own on that lot
  that has yet to commit, or a barn whose signoff it has no word of.
- **Only late bids are turned away.** Without a last call, every bid is taken. With one, so is every
  bid placed before its lot's hammer, unless its barn has signed off. The ring stops taking bids at
  the hammer, and a barn when it hears the call or signs off. A bid that's turned away sends nothing
  and changes nothing.

Of the command itself, it's proved that **if writing the report or the help fails, it exits with
3,** and that it exits with 0 only once its output is written.

## Where the proofs stop
- They're about the committed order, and don't say that it's fair. "Limits" gives the ways in which
  it may not be.
- They say what can't happen, not that anything will, or how soon. So the ring may still wait for a
  barn that has signed off, while that barn's bids commit and its word is on the way.
- Nodes are taken to be honest and to keep their memory, and the leader never changes.
- They don't rule out a crash, such as from an overflow or running out of memory.
- They don't cover the simulator that drives the nodes, or the text that it prints.

## What's only tested
`stet test --scripts` checks these on examples and on generated sales, but nothing proves them.
- Every bid that's taken does commit, and every lot does close, while the leader and a majority are
  up. An adversary that makes up schedules and clock readings checks this, and so do simulated sales
  on generated networks.
- The ring calls the barns at once, calls again, and closes as soon as it may. It places the closes
  that one signoff frees in the order of their hammers.
- A barn sends word of its signoff as soon as it may, and again until it gets through. Without a last
  call, a sale prints the same with or without its signoffs.
- Each bid is told rightly whether it's leading, outbid, below the reserve or too late.
- Each node is given its own bids, packets and clock, and a replica is woken at each deadline. A bid
  comes before a call that reaches its barn at the same moment.
- When clocks have no error, an entry that reaches a replica by its deadline, even just as it comes,
  is on time there, and the leader doesn't restamp it.
- Options and sale files are read as described, and the printed tables have the right timings and
  reasons for slow commits. The delay estimates, and the simulated network and clocks, follow their
  settings.

## The code
Each node takes a message and a clock reading, and returns packets.
- src/leader.stet and src/follower.stet have the replicas' rules, and src/auction.stet picks the
  winners.
- src/gateway.stet joins a gateway's three jobs. src/intake.stet says which bids it takes and when a
  barn has left, src/outbox.stet stamps and commits them, and src/last_call.stet is the ring's side
  of a last call.
- src/cluster.stet joins the nodes, and has the claims about the whole system.
- src/simulation.stet drives the cluster. src/agenda.stet orders its events, src/world.stet is its
  network and clocks, and src/meter.stet takes the measurements that src/report.stet prints.
- A module's tests are beside it, and src/end_to_end/ has those of the whole command, by subject.

NOTES.md has the rules that must always hold, and the smaller ones that this page leaves out.
