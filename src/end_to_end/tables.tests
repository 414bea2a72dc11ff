// What `run` and `sweep` print.
import server/scenarios { CommandResult, run_command }
import ../main { calm, replay, table_rows, with_tool }

test "a small sale on a jittery network" with scenarios {
  stdout = """
    Seed 4: 3 replicas, 0 down. A quick commit needs 3, and a slow one 2.
    Delay 20ms, jitter 20ms, clock error 2ms, loss 0%.

    Winners
    lot  stock            reserve   price  buyer               missed the close
      1  Angus steer       $1,250  $2,045  paddle 104, ring                   0
      2  Hereford heifer   $1,700  $1,875  paddle 207, barn 1                 0

    Slow path
    entry  from    request                          result            took  why
        1  barn 1  paddle 202 bids $1,285 on lot 1  leading        121.2ms  too few quick replies
        5  ring    close lot 1                      sold           115.5ms  too few quick replies
        7  barn 1  paddle 206 bids $1,725 on lot 2  leading        120.0ms  too few quick replies
        8  barn 1  paddle 207 bids $1,875 on lot 2  leading        155.4ms  histories differed
        9  ring    paddle 108 bids $1,625 on lot 2  below reserve  132.2ms  histories differed
       10  ring    close lot 2                      sold           125.2ms  too few quick replies
    6 of 10 took the slow path.

    Time spent holding
    replica     released    mean  longest    total
    leader            10  35.5ms   55.1ms  354.7ms
    follower 1        10  38.8ms   59.7ms  387.5ms
    follower 2         9  36.9ms   57.1ms  331.7ms

    Gateways
    gateway  quick  slow  mean stamp ahead  mean commit
    ring         1     3            74.4ms      132.6ms
    barn 1       3     3            66.2ms      141.1ms

    """
  with_tool(() => {
    expect run_command("run --lots 2 --bids 4 --barns 1 --jitter 20ms --seed 4")
      == CommandResult { stdout }
  })
}

test "a lot with no bids, on one replica and a calm network" with scenarios {
  stdout = """
    Seed 1: 1 replica, 0 down. A quick commit needs 1, and a slow one 1.
    Delay 20ms, jitter 0s, clock error 0s, loss 0%.

    Winners
    lot  stock        reserve  price  buyer     missed the close
      1  Angus steer   $2,000      -  not sold                 0

    Slow path
    0 of 1 took the slow path.

    Time spent holding
    replica  released   mean  longest  total
    leader          1  0.0ms    0.0ms  0.0ms

    Gateways
    gateway  quick  slow  mean stamp ahead  mean commit
    ring         1     0            10.0ms       20.0ms
    barn 1       0     0                 -            -

    """
  with_tool(() => {
    expect run_command("run --lots 1 --bids 0 --barns 1 --replicas 1 --jitter 0s --clock-error 0s")
      == CommandResult { stdout }
  })
}

test "with too few replicas up for a quick commit, every entry is listed as slow" with scenarios {
  record = """
    lot 500 Ewe
    1s bid 1 1 201 400
    2s bid 1 ring 101 500
    2990ms bid 1 1 202 900
    3s hammer 1

    """
  stdout = """
    Seed 1: 5 replicas, 2 down. A quick commit needs 4, and a slow one 3.
    Delay 30ms, jitter 0s, clock error 0s, loss 0%.

    Winners
    lot  stock  reserve  price  buyer             missed the close
      1  Ewe       $500   $500  paddle 101, ring                 1

    Slow path
    entry  from    request                        result              took  why
        1  barn 1  paddle 201 bids $400 on lot 1  below reserve     90.0ms  too few quick replies
        2  ring    paddle 101 bids $500 on lot 1  leading           60.0ms  too few quick replies
        3  ring    close lot 1                    sold              60.0ms  too few quick replies
        4  barn 1  paddle 202 bids $900 on lot 1  missed the close  90.0ms  too few quick replies
    4 of 4 took the slow path.

    Time spent holding
    replica     released   mean  longest  total
    leader             4  0.0ms    0.0ms  0.0ms
    follower 1         4  0.0ms    0.0ms  0.0ms
    follower 2         4  0.0ms    0.0ms  0.0ms

    Gateways
    gateway  quick  slow  mean stamp ahead  mean commit
    ring         0     2            15.0ms       60.0ms
    barn 1       0     2            30.0ms       90.0ms

    Committed order
    entry  from    request                        result              took  path
        1  barn 1  paddle 201 bids $400 on lot 1  below reserve     90.0ms  slow
        2  ring    paddle 101 bids $500 on lot 1  leading           60.0ms  slow
        3  ring    close lot 1                    sold              60.0ms  slow
        4  barn 1  paddle 202 bids $900 on lot 1  missed the close  90.0ms  slow

    """
  options = "--replicas 5 --down 2 --barns 1 --delay 30ms {calm}"
  with_tool(() => {
    expect replay(record, "run {options} --log") == CommandResult { stdout }
  })
}

test "the heading gives the cluster and the network that were asked for" with scenarios {
  network = "--delay 11ms --jitter 6ms --clock-error 4ms --loss 15"
  with_tool(() => {
    printed = run_command("run --seed 9 --replicas 7 --down 2 --lots 1 --bids 1 {network}").stdout
    expect printed.lines()[..2] == [
      "Seed 9: 7 replicas, 2 down. A quick commit needs 6, and a slow one 4.",
      "Delay 11ms, jitter 6ms, clock error 4ms, loss 15%.",
    ]
  })
}

test "--winners prints that table alone, even with --log" with scenarios {
  stdout = """
    lot  stock            reserve   price  buyer               missed the close
      1  Angus steer       $1,250  $2,045  paddle 104, ring                   0
      2  Hereford heifer   $1,700  $1,875  paddle 207, barn 1                 0

    """
  flags = each("--winners", "--winners --log")
  with_tool(() => {
    expect run_command("run --lots 2 --bids 4 --barns 1 --jitter 20ms --seed 4 {flags}")
      == CommandResult { stdout }
  })
}

test "the log calls an entry slow just when the slow-path table lists it" with scenarios {
  with_tool(() => {
    printed = run_command("run --log --lots 2 --bids 4 --barns 1 --jitter 20ms --seed 4").stdout
    order = table_rows(printed, "Committed order")
    expect order.map(row => row[0]) == List.filled_by(10, at => "{at + 1}")
    expect order.map(row => row[5]).join(" ")
      == "slow quick quick quick slow quick slow slow slow slow"

    // The tables differ in their last column, and the slow path's ends with a line of totals.
    slow = table_rows(printed, "Slow path")
    expect order.filter(row => row[5] == "slow").map(row => copy row[..5])
      == slow[..slow.size - 1].map(row => copy row[..5])
  })
}

test "a request that was sent again can be quick, and outlast every slow one" with scenarios {
  with_tool(() => {
    order = table_rows(run_command("run --loss 10 --log").stdout, "Committed order")
    expect order[179][4..].join(" ") == "515.4ms quick"
    slow = order.filter(row => row[5] == "slow")
    expect slow.size == 145
    expect slow.all(row => row[4].trim_suffix("ms").to_float() is some(ms) and ms < 515.4)
  })
}

// The last row is the same run as the small sale above.
test "a sweep runs every combination" with scenarios {
  stdout = """
    delay  jitter  clock error  quick  slow  restamped  missed the close  mean hold  mean commit
     20ms      0s           0s     10     0          0                 0      0.0ms       32.0ms
     20ms      0s          2ms     10     0          0                 0      0.8ms       33.4ms
     20ms    20ms           0s      7     3          1                 1     35.5ms      136.9ms
     20ms    20ms          2ms      4     6          0                 0     37.0ms      137.7ms

    """
  small_sale = "--lots 2 --bids 4 --barns 1 --seed 4"
  networks = "--delay 20ms --jitter 0s --jitter 20ms --clock-error 0s --clock-error 2ms"
  with_tool(() => {
    expect run_command("sweep {small_sale} {networks}") == CommandResult { stdout }
  })
}

test "a run gives the reason \"late, restamped\" as often as a sweep counts it" with scenarios {
  options = "--lots 2 --percentile 50 --delay 20ms --jitter 30ms --clock-error 2ms"
  with_tool(() => {
    restamped = run_command("run {options}").stdout.count("late, restamped")
    row = run_command("sweep {options}").stdout.lines()[1].words().list()
    expect restamped > 0 and row[5] == "{restamped}"
  })
}

test "a sweep counts a lone leader's restamps, though they commit quickly" with scenarios {
  options = "--replicas 1 --percentile 50 --delay 20ms --jitter 20ms --clock-error 0s"
  with_tool(() => {
    row = run_command("sweep {options}").stdout.lines()[1].words().list()
    expect row[3] == "186" and row[4] == "0"
    expect row[5] != "0"
  })
}
