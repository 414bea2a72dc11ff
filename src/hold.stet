// Where a replica keeps entries until their deadlines.
import sorted
import ./entry { Entry, Rank }

pub type Hold {
  pub readonly waiting: sorted.SortedMap<Rank, Entry>,
  pub readonly passed: Rank?,  // The rank that the replica's log has reached.
}
  claim @waiting.is_valid()
  claim every item in @waiting.entries() {
    item.key == item.value.rank() and is_after(item.key, @passed)
  }
  claim every method { @keeps(old self) }

pub spec fn is_after(rank: Rank, passed: Rank?) -> Bool {
  if passed is some(last) { last < rank } else { true }
}

// Whether nothing that ranks at or before this entry can still be released.
pub spec fn Hold.has_passed(self, entry: Entry) -> Bool { not is_after(entry.rank(), @passed) }

pub spec fn Hold.holds(self, entry: Entry) -> Bool { @waiting.get(entry.rank()) == entry }

// Whether it hasn't gone back since `before`, and has dropped only what it has passed.
pub spec fn Hold.keeps(self, before: Hold) -> Bool {
  every rank: Rank {
    if is_after(rank, @passed) {
      is_after(rank, before.passed) and (@waiting.has(rank) or not before.waiting.has(rank))
    }
  }
}

pub spec fn Hold.has_nothing_due(self, now: Moment) -> Bool {
  every item in @waiting.entries() { now < item.value.deadline }
}

pub fn Hold.new() -> Hold {
  claim result.passed is none and result.waiting.entries().size == 0

  Hold { waiting: sorted.SortedMap.new(), passed: none }
}

// Holds an entry, or returns false if it's late. An entry is late only once something that ranks
// after it has been released, so one that has just missed its deadline may still get in.
pub fn Hold.admit(edit self, entry: Entry) -> Bool {
  claim result == is_after(entry.rank(), @passed) and @passed == old @passed
  claim if result { @waiting.get(entry.rank()) == entry }
  claim every other: Rank {
    if not result or other != entry.rank() { @waiting.get(other) == (old @waiting).get(other) }
  }

  if @passed is some(last) and entry.rank() <= last { return false }
  _ = @waiting.put(entry.rank(), entry)
  true
}

pub fn Hold.next_deadline(self) -> Moment? { @waiting.first()?.value.deadline }

// Removes and returns the first entry, if the clock has reached its deadline.
pub fn Hold.release(edit self, now: Moment) -> Entry? {
  // Nothing is released early or out of order, even if the clock goes back.
  claim if result is some(entry) {
    entry.deadline <= now and is_after(entry.rank(), old @passed) and @passed == entry.rank()
  }

  // Nothing that's due is kept.
  claim if result is none { identical(self, old self) and @has_nothing_due(now) }

  // What's released was held, and everything else still is.
  claim every entry: Entry {
    (old self).holds(entry) == (@holds(entry) or result == entry)
  }

  if try @next_deadline() > now { return none }
  first = @waiting.pop_first() else panic("an entry has the next deadline")
  @passed = first.key
  first.value
}

// Gives up on everything up to this rank, because the leader's log has gone past it.
pub fn Hold.skip_to(edit self, rank: Rank) {
  claim @passed == if is_after(rank, old @passed) { some(rank) } else { old @passed }

  if @passed is some(last) and rank <= last { return }
  while @waiting.first() is some(first) and first.key <= rank { _ = @waiting.pop_first() }
  @passed = rank
}
