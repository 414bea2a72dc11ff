import ./samples { history_of }

test "different entries have different histories" (first: Entry, second: Entry) {
  expect (history_of([first]) == history_of([second])) == (first == second)
}

test "a new deadline changes the history" (entry: Entry) {
  restamped = Entry { ..entry, deadline: Moment.epoch() }
  expect (history_of([entry]) == history_of([restamped])) == (entry.deadline == Moment.epoch())
}

test "taking an entry out leaves the history of the others" (first: Entry, rest: List<Entry>) {
  var history = history_of([first] + rest)
  history.toggle(first)
  expect history == history_of(rest)
}
