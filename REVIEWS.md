# Reviews

## 2027-01-09, after signoffs were added
One small bug was found. Nothing lost a bid, changed a commit or panicked.

### Bug: on a steady network, equal deadlines go to the farthest barn, and not to the ring
    lot 100 Ewe
    1s bid 1 1 201 500
    1015ms bid 1 ring 101 500
    2s hammer 1

Run it with `run --sale FILE --delay 30ms --jitter 0s --clock-error 0s --log`.

- **The right answer:** paddle 101 at the ring wins, and all three entries commit quickly. Barn 1
  stamps 30ms ahead and the ring 15ms, so both deadlines are 1030ms, and both bids reach every
  replica at exactly that time. NOTES.md says "Equal deadlines are ordered by gateway, with the ring
  first", and that the earlier of two equal bids in that order wins.
- **What it did:** paddle 201 in barn 1 wins, with or without `--last-call`. The ring's bid met its
  deadline, but is listed as "late, restamped" and takes the slow path. With the ring's bid 1us
  earlier or later, nothing is restamped.
- With all four gateways tied (barn 3 at 1s, barn 2 at 1010ms, barn 1 at 1020ms and the ring at
  1035ms), barn 3 wins, though the rule puts it last, and the other three take the slow path.
- A close is affected too. With `1015ms hammer 1` in place of the last two lines, the closing entry
  ties with barn 1's bid and should come first. It comes second, and the lot is sold.

It takes an exact tie, so expect it only with round times, no jitter and no clock error.

### For the owner to decide
These follow README.md or NOTES.md, but could hurt someone. Reserves were $100, and the options
were the defaults unless it says otherwise.
1. **A barn that signs off with a bid in flight holds up other lots.** This is NOTES.md's open
   question. Barn 1 bids on a second lot and signs off at 1s, and lot 1's hammer is at 1010ms. With
   `--barns 1 --last-call` on the steady network above, lot 1 closes in 90ms, and in 50ms without
   that bid.
2. **The first of two equal bids can lose, even with a last call.** Barn 3 bids $500 at 1s and the
   ring at 1010ms. The ring wins, since nearer gateways stamp earlier deadlines.
3. **With a last call, a farther barn has longer to bid.** Barn 3 bids $600 and barn 1 $700, both
   30ms after the hammer. Barn 1 is turned away, and the lot sells for $600.
4. **Without a last call, a bid well after the hammer can win.** With `--loss 10 --seed 3`, barn 3's
   $600 at 2100ms beats the ring's $500 at 1s, though the hammer was at 2s. Nothing in the winners
   table marks it.
5. **A long sale with many barns takes minutes, however few its bids.** Eight hours with 4,800 bids
   and 30 barns took 12 s to `run` and 270 s to `sweep`. One `run` with `--replicas 7 --delay 1ms
   --jitter 0s` took 147 s. README.md gives the cost of quiet stretches only for three barns.

### What was tried
- The 16 given cases, and README.md's sweep and its last-call timings. All match.
- 6,000 random sale files, each with and without a last call, checked by a script. They had ties,
  overlapping lots, signoffs, 0 to 5 barns, 1 to 7 replicas and up to 90% loss. It checked the
  winners and each result against the log, that each bid is entered once or turned away, the counts
  in the tables and in `sweep`, and that a signoff changes nothing without a last call. On steady
  networks it also checked who is turned away, and the mean and longest close.
- Some 75 odd sale files: forms of TIME, numbers at and past their limits, wrong signoffs, CR LF, a
  byte order mark, control characters, wide letters, and titles that look like other lines. Also a
  file cut short, a link, a folder, a pipe, and the program's own output. A file that's cut inside
  the dollars of a final bid is read as a smaller bid, which the format can't show.
- Large runs: a million bids (12 s and 2 GB), a million lots (55 s), 100,000 bids at one moment,
  10,000 barns, 10,001 replicas (46 s), and times of an hour with 90% loss (43 s). All finished.
  A sale too large for memory wasn't tried, since the owner has accepted that.

## 2027-01-09, a second look at the same code
This looked at the options, the timing tables and the gaps that the first review left untried. One
very small bug was found, and nothing new is wrong in a sale's results. The tie bug above is still
there.

### Bug: help that can't be written exits with 101
    tmp/main --help > /dev/full

- **The right answer:** exit 3. README.md says that lost output exits with 3, as it does for `run`
  and `sweep`.
- **What it did:** it printed "The program couldn't write its standard output." and exited with 101.
  So do `run --help` and `sweep -h`.

### For the owner to decide
Reserves were $100, and the options were the defaults unless it says otherwise. "Of 300" counts the
seeds from 1 to 300.
1. **Without a last call, the ring's own bid can lose to its own hammer.** Barn 1 bids $500 at 1s,
   the ring bids $600 at 1999ms, and the hammer is at 2s. With `--seed 11` the lot sells for $500 (6
   of 300). With `--loss 10 --seed 2`, so it does when the ring bids at 1800ms (37 of 300).
   README.md allows this, but explains the last call only by the barns' bids.
2. **Without a last call, a bad clock can cost a bid that was long before the hammer.** Barn 1 bids
   $600 at 1s, and the hammer is at 30s. With `--clock-error 1m --seed 6`, the lot isn't sold.
   SPEC.md's "clock error may delay a bid" doesn't prepare a reader for that, though README.md does.
3. **A "quick" commit isn't always one round trip,** as README.md says it is. A request that's sent
   again still counts as quick, and isn't listed under "Slow path". In `run --loss 10 --log`, entry
   180 is quick and took 515ms, longer than any of the 145 slow ones.
4. **Lots that one signoff frees may not close in the order of their hammers.** NOTES.md says that
   they do, but also that any closing entry may be restamped. Take three lots, `990ms signoff 1`,
   and hammers at 1s, 1001ms and 1002ms. With `--last-call --barns 1 --seed 2`, they close and are
   listed as 2, 3, 1 (out of order in 42 of 300). The winners are the same either way.
5. **Two equal bids at one gateway can change places, even with a last call.** Paddles 101 and then
   102 bid $500 at the ring at 1s, and the hammer is at 2s. With `--last-call --seed 51`, paddle 102
   wins (13 of 300), though README.md says that equal times happen in the file's order.
6. **A lost last call gives its barn longer to bid.** The ring bids $500 at 1s, the hammer is at 2s,
   and barn 1 bids $600 at 2100ms. With `--last-call --loss 10 --seed 105`, barn 1 wins (3 of 300).

### What was tried
- 5,000 random sales on steady networks, against a separate model of the timings. It checked the
  whole committed order, each entry's path and time, the stamps, the holds and the closes. They had
  signoffs, 0 to 6 barns, 1 to 9 replicas, followers down, and delays from 0s to 1m. All matched,
  but for two that were skipped for having the tie above.
- Mean stamps and holds under jitter, at percentiles 1, 50, 95 and 100. They're within 3% of what
  exponential delays should give. With clock errors of 2ms to 10s and no jitter, no hold was over
  four times the error.
- Some 45 command lines: extreme seeds, options repeated or before the command, forms of numbers and
  times, and odd file names. Also a closed or full output.
- Some 25 more sale files: Unicode spaces, form feeds, UTF-16, emoji, a repeated bid, and two sales
  joined. A bare CR doesn't end a line, so a bid after one becomes part of a title or a comment.
- Some 40 large runs, with heavy loss, long delays, jitter and clock error, 100,000 bids in a second,
  and 200 barns signing off after 20,000 lots. All finished. Only those with 90% loss took over 20 s,
  such as 64 s for `--lots 1000`, which is about what README.md says.
