// Helpers for the tests in end_to_end/, which run the real main on a simulated machine.
import server/scenarios { CommandResult, run_command, write_file }

pub fn with_tool(scene: fn()) { scenarios.run(main, autostart: false, scene) }

pub const calm = "--jitter 0s --clock-error 0s"

pub const saturday = """
  # Saturday's sale
  lot 2000 Angus steer
  lot 900 Pen of 3 Boer goats

  1s bid 1 1 201 1900
  2s bid 1 ring 101 2100
  2995ms bid 1 3 401 2400
  3s hammer 1
  1m bid 2 2 301 850
  1m30s hammer 2

  """

// Runs a command on a sale file that has these contents.
pub fn replay(contents: Str, arguments: Str) -> CommandResult {
  write_file("sale.txt", contents)
  run_command("{arguments} --sale sale.txt")
}

// The row of the winners table for a sale of one ewe, from its price on.
pub fn ewe_sold(lines: Str, options: Str) -> Text {
  printed = replay("lot 100 Ewe\n{lines}", "run {options}").stdout
  table_rows(printed, "Winners")[0][3..].join("; ")
}

// The cells of the table that has this title, without its header.
pub fn table_rows(printed: Str, title: Str) -> List<List<Text>> {
  var rows = List<List<Text>>()
  for line in (printed.cut_text("{title}\n").1 else panic("no {title}")).lines()[1..] {
    if line.is_empty() { break }
    var cells = List<Text>()
    for cell in line.split_text("  ") {
      if not cell.is_blank() { cells.push(cell.trim()) }
    }

    rows.push(cells)
  }

  rows
}
