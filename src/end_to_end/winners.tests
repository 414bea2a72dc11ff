// Who wins each lot, and what each bidder is told.
import server/scenarios { CommandResult, run_command }
import ../main { ewe_sold, replay, table_rows, with_tool }
import ../sale
import ../samples { commands_in }

fn dollars_in(cell: Str) -> Int {
  cell[1..].replace(",", "").to_int() else panic("not a price")
}

// Whether these rows of the committed order are equal bids that one gateway took in this order.
fn was_taken_before(planned: sale.Sale, one: [Text], other: [Text]) -> Bool {
  if one[1] != other[1] or one[2].words().get(3) != other[2].words().get(3) { return false }
  taken_at(planned, one[2]) < taken_at(planned, other[2])
}

// In a made-up sale, a paddle bids at only one gateway.
fn taken_at(planned: sale.Sale, request: Str) -> Int {
  commands_in(planned).find_where(command => {
    command is :bid(bid)
      and request == "paddle {bid.paddle} bids ${bid.dollars.with_commas()} on lot {bid.lot + 1}"
  }) else panic("every entry was placed")
}

// This works out the winners again from the printed tables, and from who bid first in the sale.
test "the printed winners are the highest valid bids in the printed order" with scenarios {
  (seed, network) = (each(1..=4), each("--jitter 3ms", "--jitter 80ms --clock-error 1s --loss 20"))
  with_tool(() => {
    printed = run_command("run --log --lots 4 --bids 8 --seed {seed} {network}").stdout
    (lots, order) = (table_rows(printed, "Winners"), table_rows(printed, "Committed order"))
    expect lots.size == 4 and order.size == 36
    planned = sale.generate(seed, 4, 8, 3)
    for row in lots {
      [lot, _, reserve, price, buyer, missed] = row else panic("a lot has six cells")
      var least = dollars_in(reserve), winner: List<Text> = ["-", "not sold"]
      var is_closed = false, too_late = 0, leading: List<Text>? = none
      for entry in order {
        if entry[2] == "close lot {lot}" { is_closed = true }
        ["paddle", paddle, "bids", amount, "on", "lot", bid_lot] =
          entry[2].words().list() else continue
        if bid_lot != lot { continue }
        if is_closed {
          too_late += 1
        } else if dollars_in(amount) >= least
            or (leading is some(best) and was_taken_before(planned, entry, best)) {
          leading = entry
          winner = [amount, "paddle {paddle}, {entry[1]}"]
          least = dollars_in(amount) + 1
        }
      }

      expect is_closed and [price, buyer] == winner and missed == "{too_late}"
    }
  })
}

// As with the winners, this works everything out again from the printed tables.
test "each entry's printed result follows from those before it" with scenarios {
  with_tool(() => {
    printed = run_command("run --log --lots 20 --bids 6 --jitter 20ms").stdout
    var least = table_rows(printed, "Winners").map(row => dollars_in(row[2]))
    var leading = Map<Int, List<Text>>(), closed = Set<Int>(), seen = Set<Text>()
    planned = sale.generate(1, 20, 6, 3)
    reserves = least
    for row in table_rows(printed, "Committed order") {
      words = row[2].words().list()
      lot = (words.last()?.to_int() else panic("a request ends with its lot")) - 1
      expected = if words[0] == "close" {
        closed.add(lot)
        if leading.has(lot) { "sold" } else { "not sold" }
      } else if closed.has(lot) {
        "missed the close"
      } else if dollars_in(words[3]) >= least[lot]
          or (leading.get(lot) is some(best) and was_taken_before(planned, row, best)) {
        least[lot] = dollars_in(words[3]) + 1
        leading[lot] = row
        "leading"
      } else if dollars_in(words[3]) < reserves[lot] {
        "below reserve"
      } else {
        "outbid"
      }

      expect row[3] == expected
      seen.add(expected)
    }

    expect seen.size == 6
  })
}

test "without a last call, the ring's own bid can lose to its hammer" with scenarios {
  record = "lot 100 Ewe\n1s bid 1 1 201 500\n1999ms bid 1 ring 101 600\n2s hammer 1\n"
  stdout = """
    lot  stock  reserve  price  buyer               missed the close
      1  Ewe       $100   $500  paddle 201, barn 1                 1

    """
  with_tool(() => {
    expect replay(record, "run --seed 11 --winners") == CommandResult { stdout }
  })
}

test "without a last call, a bad clock can cost a bid placed long before the hammer"
    with scenarios {
  lines = "1s bid 1 1 201 600\n30s hammer 1\n"
  with_tool(() => {
    expect ewe_sold(lines, "--clock-error 1m --seed 6") == "-; not sold; 1"
  })
}
