// Reads the record of a real sale. README.md describes its lines.
import cli
import ./auction { Bid, Lot }
import ./messages { ring }
import ./sale { Action, Deed, Listing, Sale }

const max_number = 1_000_000_000
const max_time = 12h

pub table Problem | message: LogLine {
  not_utf8        | "the text isn't UTF-8"
  bad_listing     | "expected: lot RESERVE TITLE"
  bad_action      | "expected: lot RESERVE TITLE, TIME bid LOT FROM PADDLE DOLLARS, TIME hammer LOT or TIME signoff BARN"
  bad_time        | "TIME must be from 0s to 12h, such as 250ms, 30s or 1h30m"
  time_goes_back  | "TIME is earlier than the one before it"
  unlisted_lot    | "LOT must be the number of a lot that's listed above"
  bad_gateway     | "FROM must be ring, or a barn from 1 to --barns"
  bad_barn        | "BARN must be from 1 to --barns"
  signed_off      | "this barn has signed off already"
  bad_number      | "RESERVE, PADDLE and DOLLARS must be whole numbers from 0 to 1000000000"
  second_hammer   | "this lot has had its hammer already"
  no_hammer       | "this lot has no hammer"
}

pub type Mistake = on_line(Size, Problem) | no_lots

pub Mistake is Shown {
  fn text(self) -> LogLine {
    match self {
      :on_line(number, problem) => "line {number}: {problem.message}"
      :no_lots => "no lot is listed"
    }
  }
}

type Reader {
  barns: Size,
  sale: Sale = Sale { catalog: [], actions: [] },
  unhammered: List<Size?> = [],  // The line that lists each lot, until its hammer is read.
  signed_off: Set<Size> = Set(),
}

pub fn parse(contents: [u8], barns: Size) -> Sale {
  var reader = Reader { barns }, number = 0
  for line in (contents.strip_prefix("\u{feff}") else contents).split('\n') {
    number += 1
    reader.read_line(line.trim(), number) catch problem { fail Mistake.on_line(number, problem) }
  }

  if reader.sale.catalog.is_empty() { fail Mistake.no_lots }
  for listed in reader.unhammered {
    if listed is some(line) { fail Mistake.on_line(line, :no_hammer) }
  }

  reader.sale
}

fn Reader.read_line(edit self, line: [u8], number: Size) {
  if line.is_empty() or line.starts_with("#") { return }
  text = line.utf8() else fail Problem.not_utf8
  match text.words().list() {
    ["lot", reserve, _, ..] => {
      title = text.trim_prefix("lot").trim_start().trim_prefix(reserve).trim_start()
      @sale.catalog.push(Listing { title, reserve: whole_number(reserve) })
      @unhammered.push(number)
    }
    ["lot", ..] => fail Problem.bad_listing
    [time, "bid", lot, from, paddle, dollars] => {
      bid = Bid { lot: @lot(lot), paddle: whole_number(paddle), dollars: whole_number(dollars) }
      @add_action(time, @gateway(from), :bid(bid))
    }
    [time, "hammer", word] => {
      lot = @lot(word)
      if @unhammered[lot].take() is none { fail Problem.second_hammer }
      @add_action(time, ring, :hammer(lot))
    }
    [time, "signoff", word] => {
      barn = counted(word, @barns) else fail Problem.bad_barn
      @add_action(time, barn, :sign_off)
      @signed_off.add(barn)
    }
    else => fail Problem.bad_action
  }
}

fn Reader.add_action(edit self, time: Str, gateway: Size, deed: Deed) {
  after = parse_time(time) else fail Problem.bad_time
  if @sale.actions.last() is some(last) and after < last.after { fail Problem.time_goes_back }
  if @signed_off.has(gateway) { fail Problem.signed_off }
  @sale.actions.push(Action { after, gateway, deed })
}

fn Reader.lot(self, word: Str) -> Lot {
  (counted(word, @sale.catalog.size) else fail Problem.unlisted_lot) - 1
}

fn Reader.gateway(self, word: Str) -> Size {
  if word == "ring" { ring } else { counted(word, @barns) else fail Problem.bad_gateway }
}

// A number from 1 to `last`.
fn counted(word: Str, last: Size) -> Size? {
  number = try word.bytes.parse_digits_max(10, last)
  if number == 0 { none } else { number }
}

fn whole_number(word: Str) -> Size {
  word.bytes.parse_digits_max(10, max_number) else fail Problem.bad_number
}

data TimeOption { time: Duration }

TimeOption is cli.Cli

// This asks the options' own parser, since `time.parse_duration` rounds some times that it refuses.
fn parse_time(word: Str) -> Duration? {
  option = cli.parse<TimeOption>("bids", ["--time={word}"]) catch _ { return none }
  if 0s <= option.time <= max_time { option.time } else { none }
}
