// Equal bids, and then equal deadlines.
import server/scenarios { CommandResult }
import ../main { calm, ewe_sold, replay, table_rows, with_tool }

test "of two equal bids at one gateway, the one that it took first wins" with scenarios {
  (bids, options, buyer) = each(
    ("1s bid 1 ring 101 500\n1200ms bid 1 ring 102 500", "--loss 10 --seed 5", "101, ring"),
    ("1s bid 1 ring 101 500\n1s bid 1 ring 102 500", "--seed 51", "101, ring"),
    ("1s bid 1 2 309 500\n1200ms bid 1 2 301 500", "--loss 10 --seed 5", "309, barn 2"),
  )
  with_tool(() => {
    expect ewe_sold("{bids}\n2s hammer 1\n", "--last-call {options}")
      == "$500; paddle {buyer}; 0; 0"
  })
}

test "an equal bid that its gateway took first leads, though it's ordered last" with scenarios {
  record = """
    lot 100 Ewe
    1s bid 1 ring 101 500
    1001ms bid 1 ring 102 500
    1002ms bid 1 1 201 500
    2s hammer 1

    """
  stdout = """
    Seed 491: 3 replicas, 0 down. A quick commit needs 3, and a slow one 2.
    Delay 20ms, jitter 3ms, clock error 2ms, loss 0%.

    Winners
    lot  stock  reserve  price  buyer             missed the close  turned away
      1  Ewe       $100   $500  paddle 101, ring                 0            0

    Slow path
    entry  from    request                        result     took  why
        1  ring    paddle 102 bids $500 on lot 1  leading  55.7ms  histories differed
        2  barn 1  paddle 201 bids $500 on lot 1  outbid   74.9ms  histories differed
        3  ring    paddle 101 bids $500 on lot 1  leading  68.5ms  late, restamped
    3 of 4 took the slow path.

    Time spent holding
    replica     released   mean  longest   total
    leader             4  6.2ms    9.4ms  25.0ms
    follower 1         4  5.5ms    8.9ms  21.9ms
    follower 2         4  7.1ms    9.7ms  28.4ms

    Gateways
    gateway  quick  slow  mean stamp ahead  mean commit
    ring         1     2            17.2ms       52.4ms
    barn 1       0     1            28.9ms       74.9ms
    barn 2       0     0                 -            -
    barn 3       0     0                 -            -

    Last call
    0 bids were turned away.
    From a hammer until the ring learned the result: mean 110.8ms, longest 110.8ms.

    Committed order
    entry  from    request                        result     took  path
        1  ring    paddle 102 bids $500 on lot 1  leading  55.7ms  slow
        2  barn 1  paddle 201 bids $500 on lot 1  outbid   74.9ms  slow
        3  ring    paddle 101 bids $500 on lot 1  leading  68.5ms  slow
        4  ring    close lot 1                    sold     33.0ms  quick

    """
  with_tool(() => {
    expect replay(record, "run --last-call --seed 491 --log") == CommandResult { stdout }
  })
}

test "the first of two equal bids loses if it's ordered after the close" with scenarios {
  lines = "1998ms bid 1 ring 101 500\n1999ms bid 1 ring 102 500\n2s hammer 1\n"
  with_tool(() => {
    expect ewe_sold(lines, "--seed 10") == "$500; paddle 102, ring; 1"
  })
}

test "between gateways, the later of two equal bids wins if it's ordered first" with scenarios {
  lines = "1s bid 1 3 401 500\n1010ms bid 1 ring 101 500\n2s hammer 1\n"
  with_tool(() => {
    expect ewe_sold(lines, "--last-call --delay 30ms {calm}") == "$500; paddle 101, ring; 0; 0"
  })
}

// The ring stamps 15ms ahead, and the barns 30ms, 40ms and 50ms.
test "bids with equal deadlines are ordered by gateway, and all commit quickly" with scenarios {
  record = """
    lot 100 Ewe
    1s bid 1 3 401 500
    1010ms bid 1 2 301 500
    1020ms bid 1 1 201 500
    1035ms bid 1 ring 101 500
    2s hammer 1

    """
  stdout = """
    Seed 1: 3 replicas, 0 down. A quick commit needs 3, and a slow one 2.
    Delay 30ms, jitter 0s, clock error 0s, loss 0%.

    Winners
    lot  stock  reserve  price  buyer             missed the close
      1  Ewe       $100   $500  paddle 101, ring                 0

    Slow path
    0 of 5 took the slow path.

    Time spent holding
    replica     released   mean  longest  total
    leader             5  0.0ms    0.0ms  0.0ms
    follower 1         5  0.0ms    0.0ms  0.0ms
    follower 2         5  0.0ms    0.0ms  0.0ms

    Gateways
    gateway  quick  slow  mean stamp ahead  mean commit
    ring         2     0            15.0ms       30.0ms
    barn 1       1     0            30.0ms       60.0ms
    barn 2       1     0            40.0ms       80.0ms
    barn 3       1     0            50.0ms      100.0ms

    Committed order
    entry  from    request                        result      took  path
        1  ring    paddle 101 bids $500 on lot 1  leading   30.0ms  quick
        2  barn 1  paddle 201 bids $500 on lot 1  outbid    60.0ms  quick
        3  barn 2  paddle 301 bids $500 on lot 1  outbid    80.0ms  quick
        4  barn 3  paddle 401 bids $500 on lot 1  outbid   100.0ms  quick
        5  ring    close lot 1                    sold      30.0ms  quick

    """
  with_tool(() => {
    expect replay(record, "run --delay 30ms {calm} --log") == CommandResult { stdout }
  })
}

test "the ring's bid or close comes before a barn's bid with the same deadline" with scenarios {
  (lines, options, sold) = each(
    (
      "1015ms bid 1 ring 101 500\n2s hammer 1\n",
      "--last-call {calm}",
      "$500; paddle 101, ring; 0; 0",
    ),
    ("1015ms hammer 1\n", "{calm}", "-; not sold; 1"),
  )
  with_tool(() => {
    expect ewe_sold("1s bid 1 1 201 500\n{lines}", "--delay 30ms {options}") == sold
  })
}

// The leader's clock is the fastest, so both entries are stamped for the very moment of the hammer.
test "with no delay, a close that follows a last call still takes its place by the rule"
    with scenarios {
  record = "lot 100 Ewe\nlot 100 Ram\n1s bid 2 1 201 500\n1s hammer 1\n2s hammer 2\n"
  with_tool(() => {
    printed = replay(record, "run --last-call --delay 0s --jitter 0s --log").stdout
    expect table_rows(printed, "Committed order").map(row => row[2])
      == ["close lot 1", "paddle 201 bids $500 on lot 2", "close lot 2"]
    expect not printed.contains("restamped")
  })
}

// As above, but the close waits for this bid, which is released and commits in that microsecond.
test "with no delay, a close still follows a bid that its last call waited for" with scenarios {
  lines = "1s bid 1 1 201 500\n1s hammer 1\n"
  with_tool(() => {
    expect ewe_sold(lines, "--last-call --delay 0s --jitter 0s") == "$500; paddle 201, barn 1; 0; 0"
  })
}

test "a close is restamped to follow a bid that it waited for, though their deadlines are equal"
    with scenarios {
  record = "lot 100 Ewe\n1s bid 1 1 201 500\n1s hammer 1\n"
  stdout = """
    delay  jitter  clock error  quick  slow  restamped  missed the close  mean hold  mean commit  mean close
       0s      0s          2ms      0     2          1                 0      0.0ms        0.0ms       0.0ms

    """
  options = "--last-call --delay 0s --jitter 0s --clock-error 2ms"
  with_tool(() => {
    expect replay(record, "sweep {options}") == CommandResult { stdout }
  })
}
