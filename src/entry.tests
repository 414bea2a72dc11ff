import ./samples { history_of }

test "different entries have different histories" (first: Entry, second: Entry) {
  expect (history_of([first]) == history_of([second])) == (first == second)
}

test "a new deadline changes the history" (entry: Entry) {
  restamped = Entry { ..entry, deadline: Moment.epoch() }
  expect (history_of([entry]) == history_of([restamped])) == (entry.deadline == Moment.epoch())
}

test "the order of a log changes its history" (first: Entry, second: Entry) {
  expect (history_of([first, second]) == history_of([second, first])) == (first == second)
}
