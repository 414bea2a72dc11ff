// These tests run the real main on a simulated machine.
import server/scenarios { CommandResult, run_command, write_file }

fn with_tool(scene: fn()) { scenarios.run(main, autostart: false, scene) }

test "a small sale on a jittery network" with scenarios {
  stdout = """
    Seed 4: 3 replicas, 0 down. A quick commit needs 3, and a slow one 2.
    Delay 20ms, jitter 20ms, clock error 2ms, loss 0%.

    Winners
    lot  stock            reserve   price  buyer               missed the close
      1  Angus steer       $1,250  $2,045  paddle 104, ring                   0
      2  Hereford heifer   $1,700  $1,875  paddle 207, barn 1                 0

    Slow path
    entry  from    request                          result            took  why
        1  barn 1  paddle 202 bids $1,285 on lot 1  leading        121.2ms  too few quick replies
        5  ring    close lot 1                      sold           115.5ms  too few quick replies
        7  barn 1  paddle 206 bids $1,725 on lot 2  leading        120.0ms  too few quick replies
        8  barn 1  paddle 207 bids $1,875 on lot 2  leading        155.4ms  histories differed
        9  ring    paddle 108 bids $1,625 on lot 2  below reserve  132.2ms  histories differed
       10  ring    close lot 2                      sold           125.2ms  too few quick replies
    6 of 10 took the slow path.

    Time spent holding
    replica     released    mean  longest    total
    leader            10  35.5ms   55.1ms  354.7ms
    follower 1        10  38.8ms   59.7ms  387.5ms
    follower 2         9  36.9ms   57.1ms  331.7ms

    Gateways
    gateway  quick  slow  mean stamp ahead  mean commit
    ring         1     3            74.4ms      132.6ms
    barn 1       3     3            66.2ms      141.1ms

    """
  with_tool(() => {
    expect run_command("run --lots 2 --bids 4 --barns 1 --jitter 20ms --seed 4")
      == CommandResult { stdout }
  })
}

test "a lot with no bids, on one replica and a calm network" with scenarios {
  stdout = """
    Seed 1: 1 replica, 0 down. A quick commit needs 1, and a slow one 1.
    Delay 20ms, jitter 0s, clock error 0s, loss 0%.

    Winners
    lot  stock        reserve  price  buyer     missed the close
      1  Angus steer   $2,000      -  not sold                 0

    Slow path
    0 of 1 took the slow path.

    Time spent holding
    replica  released   mean  longest  total
    leader          1  0.0ms    0.0ms  0.0ms

    Gateways
    gateway  quick  slow  mean stamp ahead  mean commit
    ring         1     0            10.0ms       20.0ms
    barn 1       0     0                 -            -

    """
  with_tool(() => {
    expect run_command("run --lots 1 --bids 0 --barns 1 --replicas 1 --jitter 0s --clock-error 0s")
      == CommandResult { stdout }
  })
}

test "--winners prints that table alone, even with --log" with scenarios {
  stdout = """
    lot  stock            reserve   price  buyer               missed the close
      1  Angus steer       $1,250  $2,045  paddle 104, ring                   0
      2  Hereford heifer   $1,700  $1,875  paddle 207, barn 1                 0

    """
  flags = each("--winners", "--winners --log")
  with_tool(() => {
    expect run_command("run --lots 2 --bids 4 --barns 1 --jitter 20ms --seed 4 {flags}")
      == CommandResult { stdout }
  })
}

// The last row is the same run as the small sale above.
test "a sweep runs every combination" with scenarios {
  stdout = """
    delay  jitter  clock error  quick  slow  restamped  missed the close  mean hold  mean commit
     20ms      0s           0s     10     0          0                 0      0.0ms       32.0ms
     20ms      0s          2ms     10     0          0                 0      0.8ms       33.4ms
     20ms    20ms           0s      7     3          1                 1     35.5ms      136.9ms
     20ms    20ms          2ms      4     6          0                 0     37.0ms      137.7ms

    """
  small_sale = "--lots 2 --bids 4 --barns 1 --seed 4"
  networks = "--delay 20ms --jitter 0s --jitter 20ms --clock-error 0s --clock-error 2ms"
  with_tool(() => {
    expect run_command("sweep {small_sale} {networks}") == CommandResult { stdout }
  })
}

test "help is printed for the command that was given, and exits with 0" with scenarios {
  (arguments, usage) = each(
    ("--help", "[options] COMMAND"),
    ("run --help", "run [options]"),
    ("sweep -h", "sweep [options]"),
  )
  with_tool(() => {
    result = run_command(arguments)
    expect result.exit_code == 0 and result.stderr == ""
    expect result.stdout.starts_with("usage: bids {usage}\n")
    expect result.stdout.contains("\n  --seed N  ") and result.stdout.ends_with("\n  -h, --help\n")
  })
}

test "options that make no sense are refused" with scenarios {
  (arguments, message) = each(
    (
      "run --replicas 4 --down 2",
      "--down must leave a majority of --replicas, or nothing can commit",
    ),
    ("run --jitter=-1ms", "--jitter has to be a length of time, such as 250ms, 30s or 1h30m"),
    ("run --clock-error 61m", "--clock-error: must be from 0s to 1h"),
    ("run --loss 100", "--loss must be 0 to 90"),
    ("run --percentile 0", "--percentile must be 1 to 100"),
    ("run --loss 91", "--loss must be 0 to 90"),
    ("run --bids 1000001", "--bids must be 0 to 1000000"),
    ("run --lots 1000001", "--lots must be 1 to 1000000"),
  )
  with_tool(() => {
    expect run_command(arguments)
      == CommandResult { exit_code: 2, stderr: "bids: {message} (see --help)\n" }
  })
}

// Whether these rows of the committed order are equal bids that one gateway took in this order.
fn was_taken_before(planned: sale.Sale, one: [Text], other: [Text]) -> Bool {
  if one[1] != other[1] or one[2].words().get(3) != other[2].words().get(3) { return false }
  taken_at(planned, one[2]) < taken_at(planned, other[2])
}

// In a made-up sale, a paddle bids at only one gateway.
fn taken_at(planned: sale.Sale, request: Str) -> Int {
  planned.commands().find_where(command => {
    command is :bid(bid)
      and request == "paddle {bid.paddle} bids ${bid.dollars.with_commas()} on lot {bid.lot + 1}"
  }) else panic("every entry was placed")
}

// This works out the winners again from the printed tables, and from who bid first in the sale.
test "the printed winners are the highest valid bids in the printed order" with scenarios {
  (seed, network) = (each(1..=4), each("--jitter 3ms", "--jitter 80ms --clock-error 1s --loss 20"))
  with_tool(() => {
    printed = run_command("run --log --lots 4 --bids 8 --seed {seed} {network}").stdout
    (lots, order) = (table_rows(printed, "Winners"), table_rows(printed, "Committed order"))
    expect lots.size == 4 and order.size == 36
    planned = sale.generate(seed, 4, 8, 3)
    for row in lots {
      [lot, _, reserve, price, buyer, missed] = row else panic("a lot has six cells")
      var least = dollars_in(reserve), winner: List<Text> = ["-", "not sold"]
      var is_closed = false, too_late = 0, leading: List<Text>? = none
      for entry in order {
        if entry[2] == "close lot {lot}" { is_closed = true }
        ["paddle", paddle, "bids", amount, "on", "lot", bid_lot] =
          entry[2].words().list() else continue
        if bid_lot != lot { continue }
        if is_closed {
          too_late += 1
        } else if dollars_in(amount) >= least
            or (leading is some(best) and was_taken_before(planned, entry, best)) {
          leading = entry
          winner = [amount, "paddle {paddle}, {entry[1]}"]
          least = dollars_in(amount) + 1
        }
      }

      expect is_closed and [price, buyer] == winner and missed == "{too_late}"
    }
  })
}

// No option has its default or another's value, so one that's dropped or swapped changes the run.
test "every option reaches the simulator, in a run and in a sweep" with scenarios {
  options = "--seed 9 --replicas 5 --down 1 --barns 2 --lots 3 --bids 7 --percentile 40 --loss 15"
    + " --delay 11ms --jitter 6ms --clock-error 4ms"
  conditions = Conditions { delay: 11ms, jitter: 6ms, clock_error: 4ms, loss: 15 }
  setup = Setup { seed: 9, replicas: 5, down: 1, barns: 2, percentile: 40, conditions }
  planned = sale.generate(9, 3, 7, 2)
  run = simulation.run(setup, planned)
  var comparison = report.Comparison()
  comparison.add(conditions, run)
  with_tool(() => {
    expect run_command("run {options}")
      == CommandResult { stdout: report.describe(setup, planned, run) }
    expect run_command("sweep {options}") == CommandResult { stdout: comparison.describe() }
  })
}

test "an option that's left out has the default that the help gives" with scenarios {
  shared_options = "--seed 1 --replicas 3 --down 0 --barns 3 --lots 6 --bids 30 --percentile 95"
  networks = "--delay 5ms --delay 20ms --jitter 0s --jitter 3ms --jitter 20ms"
  clock_errors = "--clock-error 0s --clock-error 2ms --clock-error 20ms --clock-error 200ms"
  with_tool(() => {
    expect run_command("sweep --lots 1 --bids 2")
      == run_command("sweep --lots 1 --bids 2 {networks} {clock_errors}")
    expect run_command("run")
      == run_command("run {shared_options} --loss 0 --delay 20ms --jitter 3ms --clock-error 2ms")
  })
}

test "on a calm network, only --loss sends a bid down the slow path" with scenarios {
  loss = each(0, 30)
  with_tool(() => {
    printed = run_command("run --lots 1 --jitter 0s --clock-error 0s --loss {loss}").stdout
    expect printed.contains("loss {loss}%")
    expect printed.contains("\n0 of 31 took the slow path") == (loss == 0)
  })
}

test "a higher --percentile stamps bids further ahead" with scenarios {
  with_tool(() => {
    var previous = 0.0
    for percentile in [1, 50, 95, 100] {
      printed = run_command("run --lots 1 --barns 0 --percentile {percentile}").stdout
      [[_, _, _, stamp_ahead, _]] = table_rows(printed, "Gateways") else panic("only the ring")
      ms = stamp_ahead.trim_suffix("ms").to_float() else panic("not a time")
      expect ms > previous
      previous = ms
    }
  })
}

test "the log calls an entry slow just when the slow-path table lists it" with scenarios {
  with_tool(() => {
    printed = run_command("run --log --lots 2 --bids 4 --barns 1 --jitter 20ms --seed 4").stdout
    order = table_rows(printed, "Committed order")
    expect order.map(row => row[0]) == List.filled_by(10, at => "{at + 1}")
    expect order.map(row => row[5]).join(" ")
      == "slow quick quick quick slow quick slow slow slow slow"

    // The tables differ in their last column, and the slow path's ends with a line of totals.
    slow = table_rows(printed, "Slow path")
    expect order.filter(row => row[5] == "slow").map(row => copy row[..5])
      == slow[..slow.size - 1].map(row => copy row[..5])
  })
}

test "a request that was sent again can be quick, and outlast every slow one" with scenarios {
  with_tool(() => {
    order = table_rows(run_command("run --loss 10 --log").stdout, "Committed order")
    expect order[179][4..].join(" ") == "515.4ms quick"
    slow = order.filter(row => row[5] == "slow")
    expect slow.size == 145
    expect slow.all(row => row[4].trim_suffix("ms").to_float() is some(ms) and ms < 515.4)
  })
}

test "the heading gives the cluster and the network that were asked for" with scenarios {
  network = "--delay 11ms --jitter 6ms --clock-error 4ms --loss 15"
  with_tool(() => {
    printed = run_command("run --seed 9 --replicas 7 --down 2 --lots 1 --bids 1 {network}").stdout
    expect printed.lines()[..2] == [
      "Seed 9: 7 replicas, 2 down. A quick commit needs 6, and a slow one 4.",
      "Delay 11ms, jitter 6ms, clock error 4ms, loss 15%.",
    ]
  })
}

// As with the winners, this works everything out again from the printed tables.
test "each entry's printed result follows from those before it" with scenarios {
  with_tool(() => {
    printed = run_command("run --log --lots 20 --bids 6 --jitter 20ms").stdout
    var least = table_rows(printed, "Winners").map(row => dollars_in(row[2]))
    var leading = Map<Int, List<Text>>(), closed = Set<Int>(), seen = Set<Text>()
    planned = sale.generate(1, 20, 6, 3)
    reserves = least
    for row in table_rows(printed, "Committed order") {
      words = row[2].words().list()
      lot = (words.last()?.to_int() else panic("a request ends with its lot")) - 1
      expected = if words[0] == "close" {
        closed.add(lot)
        if leading.has(lot) { "sold" } else { "not sold" }
      } else if closed.has(lot) {
        "missed the close"
      } else if dollars_in(words[3]) >= least[lot]
          or (leading.get(lot) is some(best) and was_taken_before(planned, row, best)) {
        least[lot] = dollars_in(words[3]) + 1
        leading[lot] = row
        "leading"
      } else if dollars_in(words[3]) < reserves[lot] {
        "below reserve"
      } else {
        "outbid"
      }

      expect row[3] == expected
      seen.add(expected)
    }

    expect seen.size == 6
  })
}

test "a run gives the reason \"late, restamped\" as often as a sweep counts it" with scenarios {
  options = "--lots 2 --percentile 50 --delay 20ms --jitter 30ms --clock-error 2ms"
  with_tool(() => {
    restamped = run_command("run {options}").stdout.count("late, restamped")
    row = run_command("sweep {options}").stdout.lines()[1].words().list()
    expect restamped > 0 and row[5] == "{restamped}"
  })
}

test "a sweep counts a lone leader's restamps, though they commit quickly" with scenarios {
  options = "--replicas 1 --percentile 50 --delay 20ms --jitter 20ms --clock-error 0s"
  with_tool(() => {
    row = run_command("sweep {options}").stdout.lines()[1].words().list()
    expect row[3] == "186" and row[4] == "0"
    expect row[5] != "0"
  })
}

const saturday = """
  # Saturday's sale
  lot 2000 Angus steer
  lot 900 Pen of 3 Boer goats

  1s bid 1 1 201 1900
  2s bid 1 ring 101 2100
  2995ms bid 1 3 401 2400
  3s hammer 1
  1m bid 2 2 301 850
  1m30s hammer 2

  """

const calm = "--jitter 0s --clock-error 0s"

// Runs a command on a sale file that has these contents.
fn replay(contents: Str, arguments: Str) -> CommandResult {
  write_file("sale.txt", contents)
  run_command("{arguments} --sale sale.txt")
}

test "a sale is replayed from its file, whatever --lots and --bids say" with scenarios {
  stdout = """
    lot  stock                reserve   price  buyer             missed the close
      1  Angus steer           $2,000  $2,100  paddle 101, ring                 1
      2  Pen of 3 Boer goats     $900       -  not sold                         0

    """
  sizes = each("", " --lots 1000000 --bids 1000000")
  with_tool(() => {
    expect replay(saturday, "run {calm} --winners{sizes}") == CommandResult { stdout }
    row = replay(saturday, "sweep --delay 20ms {calm}{sizes}").stdout.lines()[1]
    expect row.words().list()[3..7].join(" ") == "6 0 0 1"
  })
}

test "a wrong or unreadable sale file prints only an error" with scenarios {
  command = each("run", "sweep")
  with_tool(() => {
    for (result, message) in [
      (run_command("{command} --sale absent.txt"), "\"absent.txt\": no such file or folder"),
      (replay("", command), "no lot is listed"),
      (
        replay(saturday, "{command} --barns 2"),
        "line 7: FROM must be ring, or a barn from 1 to --barns",
      ),
    ] {
      expect result == CommandResult { exit_code: 2, stderr: "bids: --sale: {message}\n" }
    }
  })
}

test "a last call waits for a barn's bid that the closing entry would overtake" with scenarios {
  stdout = """
    lot  stock                reserve   price  buyer               missed the close  turned away
      1  Angus steer           $2,000  $2,400  paddle 401, barn 3                 0            0
      2  Pen of 3 Boer goats     $900       -  not sold                           0            0

    """
  with_tool(() => {
    expect replay(saturday, "run {calm} --last-call --winners") == CommandResult { stdout }
  })
}

test "the ring stops at the hammer, and each barn just after the call reaches it" with scenarios {
  record = """
    lot 1000 Jersey cow
    lot 1000 Suffolk ram
    lot 1000 Merino ewes
    1s bid 1 ring 101 1000
    1s hammer 1
    1s bid 1 ring 102 5000
    2s hammer 2
    2020ms bid 2 1 201 1200
    2021ms bid 2 1 202 5000
    3s hammer 3
    3030ms bid 3 2 301 5000
    3033ms bid 3 3 401 1300
    3034ms bid 3 3 402 6000

    """
  stdout = """
    lot  stock        reserve   price  buyer               missed the close  turned away
      1  Jersey cow    $1,000  $1,000  paddle 101, ring                   0            1
      2  Suffolk ram   $1,000  $1,200  paddle 201, barn 1                 0            1
      3  Merino ewes   $1,000  $1,300  paddle 401, barn 3                 0            2

    """
  with_tool(() => {
    expect replay(record, "run {calm} --last-call --winners") == CommandResult { stdout }
  })
}

test "a last call on one lot doesn't hold up another" with scenarios {
  record = """
    lot 1000 Charolais bull
    lot 500 Duroc gilts
    lot 700 Hereford heifer
    0s bid 2 2 301 600
    10ms bid 2 ring 101 600
    500ms hammer 1
    501ms hammer 2
    533ms bid 1 3 401 1500
    540ms bid 3 1 201 800
    2s hammer 3

    """
  stdout = """
    lot  stock            reserve   price  buyer               missed the close  turned away
      2  Duroc gilts         $500    $600  paddle 101, ring                   0            0
      1  Charolais bull    $1,000  $1,500  paddle 401, barn 3                 0            0
      3  Hereford heifer     $700    $800  paddle 201, barn 1                 0            0

    """
  with_tool(() => {
    expect replay(record, "run {calm} --last-call --log --winners") == CommandResult { stdout }
  })
}

test "a last call gets through heavy loss, jitter and clock error" with scenarios {
  record = """
    lot 2000 Angus steer
    lot 1500 Jersey cow
    997ms bid 1 ring 101 2200
    998ms bid 1 1 201 2300
    999ms bid 1 5 601 2450
    1s hammer 1
    1001ms bid 1 ring 102 9000
    20m bid 1 2 301 9500
    20m bid 2 4 501 1600
    20m bid 2 ring 103 1700
    20m hammer 2

    """
  options = "--barns 5 --replicas 5 --down 1 --loss 50 --jitter 50ms --clock-error 1s --seed 7"
  stdout = """
    lot  stock        reserve   price  buyer               missed the close  turned away
      1  Angus steer   $2,000  $2,450  paddle 601, barn 5                 0            2
      2  Jersey cow    $1,500  $1,700  paddle 103, ring                   0            0

    """
  with_tool(() => {
    expect replay(record, "run --last-call --winners {options}") == CommandResult { stdout }
  })
}

test "a last call works on the made-up sale" with scenarios {
  stdout = """
    lot  stock            reserve   price  buyer               missed the close  turned away
      1  Angus steer       $2,000  $2,585  paddle 107, ring                   0            0
      2  Hereford heifer   $1,700  $2,020  paddle 208, barn 1                 0            0
      3  Jersey cow        $1,650  $2,810  paddle 303, barn 2                 0            0
      4  Suffolk ram       $1,100  $1,595  paddle 408, barn 3                 0            0
      5  Charolais bull    $1,900  $3,015  paddle 201, barn 1                 0            0
      6  Boer goats        $1,350  $1,990  paddle 402, barn 3                 0            0

    """
  with_tool(() => {
    expect run_command("run --last-call --winners") == CommandResult { stdout }
  })
}

test "a lot without a hammer is refused by the line that lists it" with scenarios {
  record = "lot 2000 Angus steer\nlot 900 Boer goats\n1s bid 2 ring 101 950\n2s hammer 1\n"
  with_tool(() => {
    expect replay(record, "run --last-call")
      == CommandResult { exit_code: 2, stderr: "bids: --sale: line 2: this lot has no hammer\n" }
  })
}

// A call takes 33.3 ms to barn 3, and its answer as long. The closing entry then takes 20 ms. Lot 1
// also waits for barn 3's bid, which commits 61.7 ms after the hammer.
test "a run lists the bids turned away, and both commands give the time to close" with scenarios {
  record = saturday + "1m30s bid 2 ring 102 950\n2m bid 1 2 302 9000\n"
  section = """
    from    turned away                      after the hammer
    ring    paddle 102 bids $950 on lot 2               0.0ms
    barn 2  paddle 302 bids $9,000 on lot 1        117000.0ms
    2 bids were turned away.
    From a hammer until the ring learned the result: mean 100.8ms, longest 115.0ms.

    """
  with_tool(() => {
    printed = replay(record, "run --last-call {calm}").stdout
    expect printed.cut_text("\n\nLast call\n").1 == section
    expect printed.contains("\n0 of 6 took the slow path")
    expect replay(saturday, "run --last-call {calm}").stdout.contains("Last call\n0 bids were")

    [header, row] =
      replay(record, "sweep --last-call --delay 20ms {calm}").stdout.lines() else panic("one row")
    expect header.ends_with("  mean commit  mean close") and row.ends_with("ms     100.8ms")
    expect row.words().list()[3..7].join(" ") == "6 0 0 0"
  })
}

const packing_up = """
  lot 2000 Angus steer
  lot 900 Boer goats
  lot 1500 Jersey cow
  lot 1100 Suffolk ram
  1s bid 1 3 401 2400
  2s hammer 1
  3s signoff 3
  4s bid 2 2 301 950
  5s hammer 2
  6s signoff 2
  7s bid 4 1 201 1200
  8s hammer 3
  9s signoff 1
  10s bid 4 ring 101 1150
  11s hammer 4

  """

test "lots close sooner as the barns sign off, and the barns stay listed" with scenarios {
  stdout = """
    Seed 1: 3 replicas, 0 down. A quick commit needs 3, and a slow one 2.
    Delay 30ms, jitter 0s, clock error 0s, loss 0%.

    Winners
    lot  stock        reserve   price  buyer               missed the close  turned away
      1  Angus steer   $2,000  $2,400  paddle 401, barn 3                 0            0
      2  Boer goats      $900    $950  paddle 301, barn 2                 0            0
      3  Jersey cow    $1,500       -  not sold                           0            0
      4  Suffolk ram   $1,100  $1,200  paddle 201, barn 1                 0            0

    Slow path
    0 of 8 took the slow path.

    Time spent holding
    replica     released   mean  longest  total
    leader             8  0.0ms    0.0ms  0.0ms
    follower 1         8  0.0ms    0.0ms  0.0ms
    follower 2         8  0.0ms    0.0ms  0.0ms

    Gateways
    gateway  quick  slow  mean stamp ahead  mean commit
    ring         5     0            15.0ms       30.0ms
    barn 1       1     0            30.0ms       60.0ms
    barn 2       1     0            40.0ms       80.0ms
    barn 3       1     0            50.0ms      100.0ms

    Last call
    0 bids were turned away.
    From a hammer until the ring learned the result: mean 90.0ms, longest 130.0ms.

    """
  options = "--last-call --delay 30ms {calm}"
  with_tool(() => {
    expect replay(packing_up, "run {options}") == CommandResult { stdout }
  })
}

test "a barn that signs off after the last hammer is called as before" with scenarios {
  record = """
    lot 2000 Angus steer
    0s signoff 1
    1s bid 1 2 301 2100
    2s hammer 1
    1m signoff 3

    """
  stdout = """
    delay  jitter  clock error  quick  slow  restamped  missed the close  mean hold  mean commit  mean close
     30ms      0s           0s      2     0          0                 0      0.0ms       55.0ms     130.0ms

    """
  options = "--last-call --delay 30ms {calm}"
  with_tool(() => {
    expect replay(record, "sweep {options}") == CommandResult { stdout }
  })
}

test "word of a signoff cuts short a last call that's under way" with scenarios {
  record = """
    lot 2000 Angus steer
    100ms bid 1 ring 101 2100
    500ms signoff 1
    990ms signoff 2
    1s hammer 1
    1020ms signoff 3

    """
  stdout = """
    delay  jitter  clock error  quick  slow  restamped  missed the close  mean hold  mean commit  mean close
     30ms      0s           0s      2     0          0                 0      0.0ms       30.0ms     100.0ms

    """
  options = "--last-call --delay 30ms {calm}"
  with_tool(() => {
    expect replay(record, "sweep {options}") == CommandResult { stdout }
  })
}

test "lots that one signoff frees leave hammer order if a close is restamped" with scenarios {
  record =
    "lot 100 Ewe\n".repeat(3) + "990ms signoff 1\n1s hammer 1\n1001ms hammer 2\n1002ms hammer 3\n"
  with_tool(() => {
    printed = replay(record, "run --last-call --barns 1 --seed 2").stdout
    expect table_rows(printed, "Winners").map(row => row[0]) == ["2", "3", "1"]
    expect table_rows(printed, "Slow path")[2]
      == ["3", "ring", "close lot 1", "not sold", "66.2ms", "late, restamped"]
  })
}

test "without a last call, signoffs change nothing" with scenarios {
  stdout = """
    delay  jitter  clock error  quick  slow  restamped  missed the close  mean hold  mean commit
     20ms     3ms          2ms      8     0          0                 0      7.4ms       48.2ms

    """
  options = "--delay 20ms --jitter 3ms --clock-error 2ms"
  with_tool(() => {
    expect replay(packing_up, "sweep {options}") == CommandResult { stdout }
  })
}

test "signoffs get through heavy loss, jitter and clock error" with scenarios {
  record = """
    lot 2000 Angus steer
    lot 1500 Jersey cow
    1s bid 1 ring 101 2200
    2s bid 2 3 401 1800
    10m signoff 3
    1199999ms bid 1 2 301 2450
    20m hammer 1
    30m bid 1 1 201 9000
    40m signoff 1
    40m signoff 2
    50m bid 2 ring 102 1700
    50m hammer 2

    """
  stdout = """
    lot  stock        reserve   price  buyer               missed the close  turned away
      1  Angus steer   $2,000  $2,450  paddle 301, barn 2                 0            1
      2  Jersey cow    $1,500  $1,800  paddle 401, barn 3                 0            0

    """
  options = "--replicas 5 --down 1 --loss 50 --jitter 50ms --clock-error 1s --seed 7"
  with_tool(() => {
    expect replay(record, "run --last-call --winners {options}") == CommandResult { stdout }
  })
}

// If the word left at once, a fast clock in the barn or a lost packet would let the close overtake
// it.
test "a bid that's placed as its barn signs off still wins" with scenarios {
  record = "lot 2000 Angus steer\n1s hammer 1\n1s bid 1 1 201 2400\n1s signoff 1\n"
  (seed, network) = (each(1..=5), each("--clock-error 1s", "--loss 50 --jitter 50ms"))
  with_tool(() => {
    printed = replay(record, "run --last-call --barns 1 --seed {seed} {network}").stdout
    expect table_rows(printed, "Winners")
      == [["1", "Angus steer", "$2,000", "$2,400", "paddle 201, barn 1", "0", "0"]]
  })
}

test "a wrong signoff, or a bid after one, prints only an error" with scenarios {
  (command, lines, message) = each(
    (
      "run --last-call",
      "1s signoff 2\n1s bid 1 1 201 2100\n1s bid 1 2 301 2200\n2s hammer 1\n",
      "line 4: this barn has signed off already",
    ),
    (
      "sweep",
      "1s signoff 3\n2s hammer 1\n3s signoff 3\n",
      "line 4: this barn has signed off already",
    ),
    (
      "run --last-call",
      "1s signoff 1\n2s signoff ring\n3s hammer 1\n",
      "line 3: BARN must be from 1 to --barns",
    ),
  )
  with_tool(() => {
    expect replay("lot 2000 Angus steer\n{lines}", command)
      == CommandResult { exit_code: 2, stderr: "bids: --sale: {message}\n" }
  })
}

// The row of the winners table for a sale of one ewe, from its price on.
fn ewe_sold(lines: Str, options: Str) -> Text {
  printed = replay("lot 100 Ewe\n{lines}", "run {options}").stdout
  table_rows(printed, "Winners")[0][3..].join("; ")
}

test "of two equal bids at one gateway, the one that it took first wins" with scenarios {
  (bids, options, buyer) = each(
    ("1s bid 1 ring 101 500\n1200ms bid 1 ring 102 500", "--loss 10 --seed 5", "101, ring"),
    ("1s bid 1 ring 101 500\n1s bid 1 ring 102 500", "--seed 51", "101, ring"),
    ("1s bid 1 2 309 500\n1200ms bid 1 2 301 500", "--loss 10 --seed 5", "309, barn 2"),
  )
  with_tool(() => {
    expect ewe_sold("{bids}\n2s hammer 1\n", "--last-call {options}")
      == "$500; paddle {buyer}; 0; 0"
  })
}

test "an equal bid that its gateway took first leads, though it's ordered last" with scenarios {
  record = """
    lot 100 Ewe
    1s bid 1 ring 101 500
    1001ms bid 1 ring 102 500
    1002ms bid 1 1 201 500
    2s hammer 1

    """
  stdout = """
    Seed 491: 3 replicas, 0 down. A quick commit needs 3, and a slow one 2.
    Delay 20ms, jitter 3ms, clock error 2ms, loss 0%.

    Winners
    lot  stock  reserve  price  buyer             missed the close  turned away
      1  Ewe       $100   $500  paddle 101, ring                 0            0

    Slow path
    entry  from    request                        result     took  why
        1  ring    paddle 102 bids $500 on lot 1  leading  55.7ms  histories differed
        2  barn 1  paddle 201 bids $500 on lot 1  outbid   74.9ms  histories differed
        3  ring    paddle 101 bids $500 on lot 1  leading  68.5ms  late, restamped
    3 of 4 took the slow path.

    Time spent holding
    replica     released   mean  longest   total
    leader             4  6.2ms    9.4ms  25.0ms
    follower 1         4  5.5ms    8.9ms  21.9ms
    follower 2         4  7.1ms    9.7ms  28.4ms

    Gateways
    gateway  quick  slow  mean stamp ahead  mean commit
    ring         1     2            17.2ms       52.4ms
    barn 1       0     1            28.9ms       74.9ms
    barn 2       0     0                 -            -
    barn 3       0     0                 -            -

    Last call
    0 bids were turned away.
    From a hammer until the ring learned the result: mean 110.8ms, longest 110.8ms.

    Committed order
    entry  from    request                        result     took  path
        1  ring    paddle 102 bids $500 on lot 1  leading  55.7ms  slow
        2  barn 1  paddle 201 bids $500 on lot 1  outbid   74.9ms  slow
        3  ring    paddle 101 bids $500 on lot 1  leading  68.5ms  slow
        4  ring    close lot 1                    sold     33.0ms  quick

    """
  with_tool(() => {
    expect replay(record, "run --last-call --seed 491 --log") == CommandResult { stdout }
  })
}

test "the first of two equal bids loses if it's ordered after the close" with scenarios {
  lines = "1998ms bid 1 ring 101 500\n1999ms bid 1 ring 102 500\n2s hammer 1\n"
  with_tool(() => {
    expect ewe_sold(lines, "--seed 10") == "$500; paddle 102, ring; 1"
  })
}

test "between gateways, the later of two equal bids wins if it's ordered first" with scenarios {
  lines = "1s bid 1 3 401 500\n1010ms bid 1 ring 101 500\n2s hammer 1\n"
  with_tool(() => {
    expect ewe_sold(lines, "--last-call --delay 30ms {calm}") == "$500; paddle 101, ring; 0; 0"
  })
}

// The ring stamps 15ms ahead, and the barns 30ms, 40ms and 50ms.
test "bids with equal deadlines are ordered by gateway, and all commit quickly" with scenarios {
  record = """
    lot 100 Ewe
    1s bid 1 3 401 500
    1010ms bid 1 2 301 500
    1020ms bid 1 1 201 500
    1035ms bid 1 ring 101 500
    2s hammer 1

    """
  stdout = """
    Seed 1: 3 replicas, 0 down. A quick commit needs 3, and a slow one 2.
    Delay 30ms, jitter 0s, clock error 0s, loss 0%.

    Winners
    lot  stock  reserve  price  buyer             missed the close
      1  Ewe       $100   $500  paddle 101, ring                 0

    Slow path
    0 of 5 took the slow path.

    Time spent holding
    replica     released   mean  longest  total
    leader             5  0.0ms    0.0ms  0.0ms
    follower 1         5  0.0ms    0.0ms  0.0ms
    follower 2         5  0.0ms    0.0ms  0.0ms

    Gateways
    gateway  quick  slow  mean stamp ahead  mean commit
    ring         2     0            15.0ms       30.0ms
    barn 1       1     0            30.0ms       60.0ms
    barn 2       1     0            40.0ms       80.0ms
    barn 3       1     0            50.0ms      100.0ms

    Committed order
    entry  from    request                        result      took  path
        1  ring    paddle 101 bids $500 on lot 1  leading   30.0ms  quick
        2  barn 1  paddle 201 bids $500 on lot 1  outbid    60.0ms  quick
        3  barn 2  paddle 301 bids $500 on lot 1  outbid    80.0ms  quick
        4  barn 3  paddle 401 bids $500 on lot 1  outbid   100.0ms  quick
        5  ring    close lot 1                    sold      30.0ms  quick

    """
  with_tool(() => {
    expect replay(record, "run --delay 30ms {calm} --log") == CommandResult { stdout }
  })
}

test "the ring's bid or close comes before a barn's bid with the same deadline" with scenarios {
  (lines, options, sold) = each(
    (
      "1015ms bid 1 ring 101 500\n2s hammer 1\n",
      "--last-call {calm}",
      "$500; paddle 101, ring; 0; 0",
    ),
    ("1015ms hammer 1\n", "{calm}", "-; not sold; 1"),
  )
  with_tool(() => {
    expect ewe_sold("1s bid 1 1 201 500\n{lines}", "--delay 30ms {options}") == sold
  })
}

// The leader's clock is the fastest, so both entries are stamped for the very moment of the hammer.
test "with no delay, a close that follows a last call still takes its place by the rule"
    with scenarios {
  record = "lot 100 Ewe\nlot 100 Ram\n1s bid 2 1 201 500\n1s hammer 1\n2s hammer 2\n"
  with_tool(() => {
    printed = replay(record, "run --last-call --delay 0s --jitter 0s --log").stdout
    expect table_rows(printed, "Committed order").map(row => row[2])
      == ["close lot 1", "paddle 201 bids $500 on lot 2", "close lot 2"]
    expect not printed.contains("restamped")
  })
}

// As above, but the close waits for this bid, which is released and commits in that microsecond.
test "with no delay, a close still follows a bid that its last call waited for" with scenarios {
  lines = "1s bid 1 1 201 500\n1s hammer 1\n"
  with_tool(() => {
    expect ewe_sold(lines, "--last-call --delay 0s --jitter 0s") == "$500; paddle 201, barn 1; 0; 0"
  })
}

// The cells of the table that has this title, without its header.
fn table_rows(printed: Str, title: Str) -> List<List<Text>> {
  var rows = List<List<Text>>()
  for line in (printed.cut_text("{title}\n").1 else panic("no {title}")).lines()[1..] {
    if line.is_empty() { break }
    var cells = List<Text>()
    for cell in line.split_text("  ") {
      if not cell.is_blank() { cells.push(cell.trim()) }
    }

    rows.push(cells)
  }

  rows
}

fn dollars_in(cell: Str) -> Int {
  cell[1..].replace(",", "").to_int() else panic("not a price")
}
