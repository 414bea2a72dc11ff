// Sales in which barns sign off.
import server/scenarios { CommandResult }
import ../main { calm, replay, table_rows, with_tool }

const packing_up = """
  lot 2000 Angus steer
  lot 900 Boer goats
  lot 1500 Jersey cow
  lot 1100 Suffolk ram
  1s bid 1 3 401 2400
  2s hammer 1
  3s signoff 3
  4s bid 2 2 301 950
  5s hammer 2
  6s signoff 2
  7s bid 4 1 201 1200
  8s hammer 3
  9s signoff 1
  10s bid 4 ring 101 1150
  11s hammer 4

  """

test "lots close sooner as the barns sign off, and the barns stay listed" with scenarios {
  stdout = """
    Seed 1: 3 replicas, 0 down. A quick commit needs 3, and a slow one 2.
    Delay 30ms, jitter 0s, clock error 0s, loss 0%.

    Winners
    lot  stock        reserve   price  buyer               missed the close  turned away
      1  Angus steer   $2,000  $2,400  paddle 401, barn 3                 0            0
      2  Boer goats      $900    $950  paddle 301, barn 2                 0            0
      3  Jersey cow    $1,500       -  not sold                           0            0
      4  Suffolk ram   $1,100  $1,200  paddle 201, barn 1                 0            0

    Slow path
    0 of 8 took the slow path.

    Time spent holding
    replica     released   mean  longest  total
    leader             8  0.0ms    0.0ms  0.0ms
    follower 1         8  0.0ms    0.0ms  0.0ms
    follower 2         8  0.0ms    0.0ms  0.0ms

    Gateways
    gateway  quick  slow  mean stamp ahead  mean commit
    ring         5     0            15.0ms       30.0ms
    barn 1       1     0            30.0ms       60.0ms
    barn 2       1     0            40.0ms       80.0ms
    barn 3       1     0            50.0ms      100.0ms

    Last call
    0 bids were turned away.
    From a hammer until the ring learned the result: mean 90.0ms, longest 130.0ms.

    """
  options = "--last-call --delay 30ms {calm}"
  with_tool(() => {
    expect replay(packing_up, "run {options}") == CommandResult { stdout }
  })
}

test "without a last call, signoffs change nothing" with scenarios {
  stdout = """
    delay  jitter  clock error  quick  slow  restamped  missed the close  mean hold  mean commit
     20ms     3ms          2ms      8     0          0                 0      7.4ms       48.2ms

    """
  options = "--delay 20ms --jitter 3ms --clock-error 2ms"
  with_tool(() => {
    expect replay(packing_up, "sweep {options}") == CommandResult { stdout }
  })
}

test "a barn that signs off after the last hammer is called as before" with scenarios {
  record = """
    lot 2000 Angus steer
    0s signoff 1
    1s bid 1 2 301 2100
    2s hammer 1
    1m signoff 3

    """
  stdout = """
    delay  jitter  clock error  quick  slow  restamped  missed the close  mean hold  mean commit  mean close
     30ms      0s           0s      2     0          0                 0      0.0ms       55.0ms     130.0ms

    """
  options = "--last-call --delay 30ms {calm}"
  with_tool(() => {
    expect replay(record, "sweep {options}") == CommandResult { stdout }
  })
}

test "a barn that signs off with a bid in flight still answers another lot's call" with scenarios {
  record = """
    lot 100 Ewe
    lot 100 Ram
    1s bid 2 1 201 500
    1s signoff 1
    1010ms hammer 1
    2s hammer 2

    """
  stdout = """
    delay  jitter  clock error  quick  slow  restamped  missed the close  mean hold  mean commit  mean close
     30ms      0s           0s      3     0          0                 0      0.0ms       40.0ms      60.0ms

    """
  options = "--last-call --barns 1 --delay 30ms {calm}"
  with_tool(() => {
    expect replay(record, "sweep {options}") == CommandResult { stdout }
  })
}

test "word of a signoff cuts short a last call that's under way" with scenarios {
  record = """
    lot 2000 Angus steer
    100ms bid 1 ring 101 2100
    500ms signoff 1
    990ms signoff 2
    1s hammer 1
    1020ms signoff 3

    """
  stdout = """
    delay  jitter  clock error  quick  slow  restamped  missed the close  mean hold  mean commit  mean close
     30ms      0s           0s      2     0          0                 0      0.0ms       30.0ms     100.0ms

    """
  options = "--last-call --delay 30ms {calm}"
  with_tool(() => {
    expect replay(record, "sweep {options}") == CommandResult { stdout }
  })
}

test "lots that one signoff frees leave hammer order if a close is restamped" with scenarios {
  record =
    "lot 100 Ewe\n".repeat(3) + "990ms signoff 1\n1s hammer 1\n1001ms hammer 2\n1002ms hammer 3\n"
  with_tool(() => {
    printed = replay(record, "run --last-call --barns 1 --seed 2").stdout
    expect table_rows(printed, "Winners").map(row => row[0]) == ["2", "3", "1"]
    expect table_rows(printed, "Slow path")[2]
      == ["3", "ring", "close lot 1", "not sold", "66.2ms", "late, restamped"]
  })
}

test "signoffs get through heavy loss, jitter and clock error" with scenarios {
  record = """
    lot 2000 Angus steer
    lot 1500 Jersey cow
    1s bid 1 ring 101 2200
    2s bid 2 3 401 1800
    10m signoff 3
    1199999ms bid 1 2 301 2450
    20m hammer 1
    30m bid 1 1 201 9000
    40m signoff 1
    40m signoff 2
    50m bid 2 ring 102 1700
    50m hammer 2

    """
  stdout = """
    lot  stock        reserve   price  buyer               missed the close  turned away
      1  Angus steer   $2,000  $2,450  paddle 301, barn 2                 0            1
      2  Jersey cow    $1,500  $1,800  paddle 401, barn 3                 0            0

    """
  options = "--replicas 5 --down 1 --loss 50 --jitter 50ms --clock-error 1s --seed 7"
  with_tool(() => {
    expect replay(record, "run --last-call --winners {options}") == CommandResult { stdout }
  })
}

// If the word left at once, a fast clock in the barn or a lost packet would let the close overtake
// it.
test "a bid that's placed as its barn signs off still wins" with scenarios {
  record = "lot 2000 Angus steer\n1s hammer 1\n1s bid 1 1 201 2400\n1s signoff 1\n"
  (seed, network) = (each(1..=5), each("--clock-error 1s", "--loss 50 --jitter 50ms"))
  with_tool(() => {
    printed = replay(record, "run --last-call --barns 1 --seed {seed} {network}").stdout
    expect table_rows(printed, "Winners")
      == [["1", "Angus steer", "$2,000", "$2,400", "paddle 201, barn 1", "0", "0"]]
  })
}
