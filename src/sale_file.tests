import ./sale
import ./samples { bid_at, hammer_at, signoff_at }

test "lots may overlap, bids may follow the hammer, and each limit can be reached" {
  lines: List<Text> = [
    "# Saturday's sale",
    "lot 0 lot 0 of  2, #7",
    "",
    "0s bid 1 ring 0 0",
    " \t",
    "  # An aside",
    "  lot\t1000000000   Bœuf  ",
    "1.5s  bid 2 3 1000000000 1000000000",
    "1500ms hammer 2",
    "1h30m bid 2 1 7 8",
    "12h hammer 1",
  ]
  (start, newline, end) = each(("", "\n", ""), ("", "\n", "\n"), ("\u{feff}", "\r\n", "\r\n"))
  expect parse("{start}{lines.join(newline)}{end}", 3) == Sale {
    catalog: [
      Listing { title: "lot 0 of  2, #7", reserve: 0 },
      Listing { title: "Bœuf", reserve: 1_000_000_000 },
    ],
    actions: [
      bid_at(0s, from: ring, dollars: 0, lot: 0, paddle: 0),
      bid_at(1500ms, from: 3, dollars: 1_000_000_000, lot: 1, paddle: 1_000_000_000),
      hammer_at(1500ms, 1),
      bid_at(90m, from: 1, dollars: 8, lot: 1, paddle: 7),
      hammer_at(12h, 0),
    ],
  }
}

test "a made-up sale that's written down reads back the same" (seed: Int) {
  planned = sale.generate(seed, 3, 5, 2)
  var text = ""
  for listing in planned.catalog { text.add("lot {listing.reserve} {listing.title}\n") }
  for action in planned.actions {
    from = if action.gateway == ring { "ring" } else { "{action.gateway}" }
    text.add(match action.deed {
      :bid(bid) => "{action.after} bid {bid.lot + 1} {from} {bid.paddle} {bid.dollars}\n"
      :hammer(lot) => "{action.after} hammer {lot + 1}\n"
      :sign_off => panic("a made-up sale has no signoffs")
    })
  }

  expect parse(text, 2) == planned
}

// Lot 2 has no hammer, and the last line is wrong too, but neither is the first wrong line.
test "the first wrong line is named, counting those that are skipped" {
  (line, problem) = each(
    ("lot", Problem.bad_listing),
    ("lot 100", :bad_listing),
    ("lot Angus steer", :bad_number),
    ("lot 1000000001 Ram", :bad_number),
    ("sold", :bad_action),
    ("2s bid 1 ring 101", :bad_action),
    ("2s bid 1 ring 101 500 # loud", :bad_action),
    ("2s hammer 2 now", :bad_action),
    ("2 hammer 2", :bad_time),
    ("-2s hammer 2", :bad_time),
    ("12h1us hammer 2", :bad_time),
    ("2.0000001s hammer 2", :bad_time),
    ("999999us hammer 2", :time_goes_back),
    ("999999us bid 2 ring 101 500", :time_goes_back),
    ("2s hammer 0", :unlisted_lot),
    ("2s hammer 3", :unlisted_lot),
    ("2s bid 3 ring 101 500", :unlisted_lot),
    ("2s bid 1 0 101 500", :bad_gateway),
    ("2s bid 1 3 101 500", :bad_gateway),
    ("2s bid 1 ring 1000000001 500", :bad_number),
    ("2s bid 1 ring 101 1000000001", :bad_number),
    ("2s bid 1 ring 101 99999999999999999999", :bad_number),
    ("2s bid 1 ring 101 -1", :bad_number),
    ("2s bid 1 ring 101 5.50", :bad_number),
    ("2s hammer 1", :second_hammer),
    ("2s signoff", :bad_action),
    ("2s signoff 1 2", :bad_action),
    ("signoff 1", :bad_action),
    ("12h1us signoff 1", :bad_time),
    ("999999us signoff 1", :time_goes_back),
    ("2s signoff ring", :bad_barn),
    ("2s signoff 0", :bad_barn),
    ("2s signoff 3", :bad_barn),
  )
  text = "lot 1 Cow\n# Next\nlot 2 Ewe\n\n1s hammer 1\n{line}\nlot 3 Ram\nnonsense\n"
  expect parse(text, 2) fails Mistake.on_line(6, found) and found == problem
}

test "a signoff may come before the first lot, straight after a bid, or after the last hammer" {
  text = "0s signoff 3\nlot 1 Cow\n1s bid 1 1 7 8\n1s signoff 1\n2s hammer 1\n12h signoff 2\n"
  expect parse(text, 3).actions == [
    signoff_at(0s, 3),
    bid_at(1s, from: 1, dollars: 8, lot: 0, paddle: 7),
    signoff_at(1s, 1),
    hammer_at(2s, 0),
    signoff_at(12h, 2),
  ]
}

test "after a signoff, that barn has no more lines, and time doesn't go back" {
  (line, problem) = each(
    ("1s signoff 2", Problem.signed_off),
    ("1s bid 1 2 7 8", :signed_off),
    ("1h bid 1 02 7 8", :signed_off),
    ("999ms bid 1 1 7 8", :time_goes_back),
  )
  text = "lot 1 Cow\n1s signoff 2\n{line}\n2h hammer 1\n"
  expect parse(text, 2) fails Mistake.on_line(3, found) and found == problem
}

expect parse("", 3) fails Mistake.no_lots
expect parse("# Nothing today\n\n", 3) fails Mistake.no_lots
expect parse("lot 1 A\n\nlot 2 B\nlot 3 C\n1s hammer 1\n", 3) fails Mistake.on_line(3, :no_hammer)

test "bytes that aren't UTF-8 make their line wrong, unless it's a comment" {
  stray: List<u8> = [0xff]
  expect parse(concat(["#", stray, "\nlot 1 B", stray]), 3) fails Mistake.on_line(2, :not_utf8)
}
