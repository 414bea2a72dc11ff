// Replaying a sale with --sale, and refusing a wrong file.
import server/scenarios { CommandResult, run_command }
import ../main { calm, replay, saturday, with_tool }

test "a sale is replayed from its file, whatever --lots and --bids say" with scenarios {
  stdout = """
    lot  stock                reserve   price  buyer             missed the close
      1  Angus steer           $2,000  $2,100  paddle 101, ring                 1
      2  Pen of 3 Boer goats     $900       -  not sold                         0

    """
  sizes = each("", " --lots 1000000 --bids 1000000")
  with_tool(() => {
    expect replay(saturday, "run {calm} --winners{sizes}") == CommandResult { stdout }
    row = replay(saturday, "sweep --delay 20ms {calm}{sizes}").stdout.lines()[1]
    expect row.words().list()[3..7].join(" ") == "6 0 0 1"
  })
}

test "a file may have a byte order mark, tabs and CR LF, and a sale needs no barn" with scenarios {
  record = "\u{feff}lot\t1500  Jersey cow \r\n  # The only lot\r\n"
    + "1s\tbid 1 ring 101 1500\r\n1005ms hammer 1\r\n"
  stdout = """
    Seed 1: 1 replica, 0 down. A quick commit needs 1, and a slow one 1.
    Delay 20ms, jitter 0s, clock error 0s, loss 0%.

    Winners
    lot  stock       reserve   price  buyer             missed the close  turned away
      1  Jersey cow   $1,500  $1,500  paddle 101, ring                 0            0

    Slow path
    0 of 2 took the slow path.

    Time spent holding
    replica  released   mean  longest  total
    leader          2  0.0ms    0.0ms  0.0ms

    Gateways
    gateway  quick  slow  mean stamp ahead  mean commit
    ring         2     0            10.0ms       20.0ms

    Last call
    0 bids were turned away.
    From a hammer until the ring learned the result: mean 35.0ms, longest 35.0ms.

    """
  options = "--last-call --replicas 1 --barns 0 {calm}"
  with_tool(() => {
    expect replay(record, "run {options}") == CommandResult { stdout }
  })
}

test "a wrong or unreadable sale file prints only an error" with scenarios {
  command = each("run", "sweep")
  with_tool(() => {
    for (result, message) in [
      (run_command("{command} --sale absent.txt"), "\"absent.txt\": no such file or folder"),
      (replay("", command), "no lot is listed"),
      (
        replay(saturday, "{command} --barns 2"),
        "line 7: FROM must be ring, or a barn from 1 to --barns",
      ),
    ] {
      expect result == CommandResult { exit_code: 2, stderr: "bids: --sale: {message}\n" }
    }
  })
}

test "a lot without a hammer is refused by the line that lists it" with scenarios {
  record = "lot 2000 Angus steer\nlot 900 Boer goats\n1s bid 2 ring 101 950\n2s hammer 1\n"
  with_tool(() => {
    expect replay(record, "run --last-call")
      == CommandResult { exit_code: 2, stderr: "bids: --sale: line 2: this lot has no hammer\n" }
  })
}

test "a wrong signoff, or a bid after one, prints only an error" with scenarios {
  (command, lines, message) = each(
    (
      "run --last-call",
      "1s signoff 2\n1s bid 1 1 201 2100\n1s bid 1 2 301 2200\n2s hammer 1\n",
      "line 4: this barn has signed off already",
    ),
    (
      "sweep",
      "1s signoff 3\n2s hammer 1\n3s signoff 3\n",
      "line 4: this barn has signed off already",
    ),
    (
      "run --last-call",
      "1s signoff 1\n2s signoff ring\n3s hammer 1\n",
      "line 3: BARN must be from 1 to --barns",
    ),
  )
  with_tool(() => {
    expect replay("lot 2000 Angus steer\n{lines}", command)
      == CommandResult { exit_code: 2, stderr: "bids: --sale: {message}\n" }
  })
}
