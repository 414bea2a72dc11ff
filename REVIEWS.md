# Reviews

## 2027-01-09, after signoffs were added
One small bug was found. Nothing lost a bid, changed a commit or panicked.

### Bug: on a steady network, equal deadlines go to the farthest barn, and not to the ring
    lot 100 Ewe
    1s bid 1 1 201 500
    1015ms bid 1 ring 101 500
    2s hammer 1

Run it with `run --sale FILE --delay 30ms --jitter 0s --clock-error 0s --log`.

- **The right answer:** paddle 101 at the ring wins, and all three entries commit quickly. Barn 1
  stamps 30ms ahead and the ring 15ms, so both deadlines are 1030ms, and both bids reach every
  replica at exactly that time. NOTES.md says "Equal deadlines are ordered by gateway, with the ring
  first", and that the earlier of two equal bids in that order wins.
- **What it did:** paddle 201 in barn 1 wins, with or without `--last-call`. The ring's bid met its
  deadline, but is listed as "late, restamped" and takes the slow path. With the ring's bid 1us
  earlier or later, nothing is restamped.
- With all four gateways tied (barn 3 at 1s, barn 2 at 1010ms, barn 1 at 1020ms and the ring at
  1035ms), barn 3 wins, though the rule puts it last, and the other three take the slow path.
- A close is affected too. With `1015ms hammer 1` in place of the last two lines, the closing entry
  ties with barn 1's bid and should come first. It comes second, and the lot is sold.

It takes an exact tie, so expect it only with round times, no jitter and no clock error.

### For the owner to decide
These follow README.md or NOTES.md, but could hurt someone. Reserves were $100, and the options
were the defaults unless it says otherwise.
1. **A barn that signs off with a bid in flight holds up other lots.** This is NOTES.md's open
   question. Barn 1 bids on a second lot and signs off at 1s, and lot 1's hammer is at 1010ms. With
   `--barns 1 --last-call` on the steady network above, lot 1 closes in 90ms, and in 50ms without
   that bid.
2. **The first of two equal bids can lose, even with a last call.** Barn 3 bids $500 at 1s and the
   ring at 1010ms. The ring wins, since nearer gateways stamp earlier deadlines.
3. **With a last call, a farther barn has longer to bid.** Barn 3 bids $600 and barn 1 $700, both
   30ms after the hammer. Barn 1 is turned away, and the lot sells for $600.
4. **Without a last call, a bid well after the hammer can win.** With `--loss 10 --seed 3`, barn 3's
   $600 at 2100ms beats the ring's $500 at 1s, though the hammer was at 2s. Nothing in the winners
   table marks it.
5. **A long sale with many barns takes minutes, however few its bids.** Eight hours with 4,800 bids
   and 30 barns took 12 s to `run` and 270 s to `sweep`. One `run` with `--replicas 7 --delay 1ms
   --jitter 0s` took 147 s. README.md gives the cost of quiet stretches only for three barns.

### What was tried
- The 16 given cases, and README.md's sweep and its last-call timings. All match.
- 6,000 random sale files, each with and without a last call, checked by a script. They had ties,
  overlapping lots, signoffs, 0 to 5 barns, 1 to 7 replicas and up to 90% loss. It checked the
  winners and each result against the log, that each bid is entered once or turned away, the counts
  in the tables and in `sweep`, and that a signoff changes nothing without a last call. On steady
  networks it also checked who is turned away, and the mean and longest close.
- Some 75 odd sale files: forms of TIME, numbers at and past their limits, wrong signoffs, CR LF, a
  byte order mark, control characters, wide letters, and titles that look like other lines. Also a
  file cut short, a link, a folder, a pipe, and the program's own output. A file that's cut inside
  the dollars of a final bid is read as a smaller bid, which the format can't show.
- Large runs: a million bids (12 s and 2 GB), a million lots (55 s), 100,000 bids at one moment,
  10,000 barns, 10,001 replicas (46 s), and times of an hour with 90% loss (43 s). All finished.
  A sale too large for memory wasn't tried, since the owner has accepted that.
