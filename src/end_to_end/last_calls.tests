// Sales with --last-call, in which every barn stays.
import server/scenarios { CommandResult, run_command }
import ../main { calm, ewe_sold, replay, saturday, with_tool }

test "a last call waits for a barn's bid that the closing entry would overtake" with scenarios {
  stdout = """
    lot  stock                reserve   price  buyer               missed the close  turned away
      1  Angus steer           $2,000  $2,400  paddle 401, barn 3                 0            0
      2  Pen of 3 Boer goats     $900       -  not sold                           0            0

    """
  with_tool(() => {
    expect replay(saturday, "run {calm} --last-call --winners") == CommandResult { stdout }
  })
}

test "the ring stops at the hammer, and each barn just after the call reaches it" with scenarios {
  record = """
    lot 1000 Jersey cow
    lot 1000 Suffolk ram
    lot 1000 Merino ewes
    1s bid 1 ring 101 1000
    1s hammer 1
    1s bid 1 ring 102 5000
    2s hammer 2
    2020ms bid 2 1 201 1200
    2021ms bid 2 1 202 5000
    3s hammer 3
    3030ms bid 3 2 301 5000
    3033ms bid 3 3 401 1300
    3034ms bid 3 3 402 6000

    """
  stdout = """
    lot  stock        reserve   price  buyer               missed the close  turned away
      1  Jersey cow    $1,000  $1,000  paddle 101, ring                   0            1
      2  Suffolk ram   $1,000  $1,200  paddle 201, barn 1                 0            1
      3  Merino ewes   $1,000  $1,300  paddle 401, barn 3                 0            2

    """
  with_tool(() => {
    expect replay(record, "run {calm} --last-call --winners") == CommandResult { stdout }
  })
}

test "a farther barn has longer to bid" with scenarios {
  record = "lot 100 Ewe\n2s hammer 1\n2040ms bid 1 3 401 600\n2040ms bid 1 1 201 700\n"
  stdout = """
    Seed 1: 3 replicas, 0 down. A quick commit needs 3, and a slow one 2.
    Delay 30ms, jitter 0s, clock error 0s, loss 0%.

    Winners
    lot  stock  reserve  price  buyer               missed the close  turned away
      1  Ewe       $100   $600  paddle 401, barn 3                 0            1

    Slow path
    0 of 2 took the slow path.

    Time spent holding
    replica     released   mean  longest  total
    leader             2  0.0ms    0.0ms  0.0ms
    follower 1         2  0.0ms    0.0ms  0.0ms
    follower 2         2  0.0ms    0.0ms  0.0ms

    Gateways
    gateway  quick  slow  mean stamp ahead  mean commit
    ring         1     0            15.0ms       30.0ms
    barn 1       0     0                 -            -
    barn 2       0     0                 -            -
    barn 3       1     0            50.0ms      100.0ms

    Last call
    from    turned away                    after the hammer
    barn 1  paddle 201 bids $700 on lot 1            40.0ms
    1 bid was turned away.
    From a hammer until the ring learned the result: mean 220.0ms, longest 220.0ms.

    """
  with_tool(() => {
    expect replay(record, "run --last-call --delay 30ms {calm}") == CommandResult { stdout }
  })
}

test "a barn whose call is lost has longer to bid" with scenarios {
  lines = "1s bid 1 ring 101 500\n2s hammer 1\n2100ms bid 1 1 201 600\n"
  with_tool(() => {
    expect ewe_sold(lines, "--last-call --seed 105") == "$500; paddle 101, ring; 0; 1"
    expect ewe_sold(lines, "--last-call --seed 105 --loss 10") == "$600; paddle 201, barn 1; 0; 0"
  })
}

test "a last call on one lot doesn't hold up another" with scenarios {
  record = """
    lot 1000 Charolais bull
    lot 500 Duroc gilts
    lot 700 Hereford heifer
    0s bid 2 2 301 600
    10ms bid 2 ring 101 600
    500ms hammer 1
    501ms hammer 2
    533ms bid 1 3 401 1500
    540ms bid 3 1 201 800
    2s hammer 3

    """
  stdout = """
    lot  stock            reserve   price  buyer               missed the close  turned away
      2  Duroc gilts         $500    $600  paddle 101, ring                   0            0
      1  Charolais bull    $1,000  $1,500  paddle 401, barn 3                 0            0
      3  Hereford heifer     $700    $800  paddle 201, barn 1                 0            0

    """
  with_tool(() => {
    expect replay(record, "run {calm} --last-call --log --winners") == CommandResult { stdout }
  })
}

test "a last call gets through heavy loss, jitter and clock error" with scenarios {
  record = """
    lot 2000 Angus steer
    lot 1500 Jersey cow
    997ms bid 1 ring 101 2200
    998ms bid 1 1 201 2300
    999ms bid 1 5 601 2450
    1s hammer 1
    1001ms bid 1 ring 102 9000
    20m bid 1 2 301 9500
    20m bid 2 4 501 1600
    20m bid 2 ring 103 1700
    20m hammer 2

    """
  options = "--barns 5 --replicas 5 --down 1 --loss 50 --jitter 50ms --clock-error 1s --seed 7"
  stdout = """
    lot  stock        reserve   price  buyer               missed the close  turned away
      1  Angus steer   $2,000  $2,450  paddle 601, barn 5                 0            2
      2  Jersey cow    $1,500  $1,700  paddle 103, ring                   0            0

    """
  with_tool(() => {
    expect replay(record, "run --last-call --winners {options}") == CommandResult { stdout }
  })
}

test "a last call works on the made-up sale" with scenarios {
  stdout = """
    lot  stock            reserve   price  buyer               missed the close  turned away
      1  Angus steer       $2,000  $2,585  paddle 107, ring                   0            0
      2  Hereford heifer   $1,700  $2,020  paddle 208, barn 1                 0            0
      3  Jersey cow        $1,650  $2,810  paddle 303, barn 2                 0            0
      4  Suffolk ram       $1,100  $1,595  paddle 408, barn 3                 0            0
      5  Charolais bull    $1,900  $3,015  paddle 201, barn 1                 0            0
      6  Boer goats        $1,350  $1,990  paddle 402, barn 3                 0            0

    """
  with_tool(() => {
    expect run_command("run --last-call --winners") == CommandResult { stdout }
  })
}

// A call takes 33.3 ms to barn 3, and its answer as long. The closing entry then takes 20 ms. Lot 1
// also waits for barn 3's bid, which commits 61.7 ms after the hammer.
test "a run lists the bids turned away, and both commands give the time to close" with scenarios {
  record = saturday + "1m30s bid 2 ring 102 950\n2m bid 1 2 302 9000\n"
  section = """
    from    turned away                      after the hammer
    ring    paddle 102 bids $950 on lot 2               0.0ms
    barn 2  paddle 302 bids $9,000 on lot 1        117000.0ms
    2 bids were turned away.
    From a hammer until the ring learned the result: mean 100.8ms, longest 115.0ms.

    """
  with_tool(() => {
    printed = replay(record, "run --last-call {calm}").stdout
    expect printed.cut_text("\n\nLast call\n").1 == section
    expect printed.contains("\n0 of 6 took the slow path")
    expect replay(saturday, "run --last-call {calm}").stdout.contains("Last call\n0 bids were")

    [header, row] =
      replay(record, "sweep --last-call --delay 20ms {calm}").stdout.lines() else panic("one row")
    expect header.ends_with("  mean commit  mean close") and row.ends_with("ms     100.8ms")
    expect row.words().list()[3..7].join(" ") == "6 0 0 0"
  })
}

test "a sweep gives the mean close on each network" with scenarios {
  stdout = """
    delay  jitter  clock error  quick  slow  restamped  missed the close  mean hold  mean commit  mean close
     20ms      0s           0s    229   391         41                 0      0.0ms      111.4ms     301.4ms
     20ms      0s        200ms     17   603         79                 0    213.0ms      472.6ms    1427.9ms
     20ms     3ms           0s    166   454         73                 0      7.7ms      146.8ms     424.2ms
     20ms     3ms        200ms     14   606         78                 0    222.6ms      514.0ms    1511.3ms

    """
  options = "--lots 20 --replicas 5 --loss 10 --last-call"
  networks = "--delay 20ms --jitter 0s --jitter 3ms --clock-error 0s --clock-error 200ms"
  with_tool(() => {
    expect run_command("sweep {options} {networks}") == CommandResult { stdout }
  })
}
