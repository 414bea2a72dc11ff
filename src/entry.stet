// What the replicas put in order, and how they compare what they have.
import sha256
import ./auction { Command }

// A gateway numbers its requests from 0.
pub data RequestId { gateway: Size, number: Size }

pub data Entry { id: RequestId, deadline: Moment, command: Command }

// Whether this is the request that was sent. Only its deadline may differ, and only by being later.
pub spec fn Entry.carries(self, sent: Entry) -> Bool {
  @id == sent.id and @command == sent.command and @deadline >= sent.deadline
}

// Entries are ordered by deadline. The id breaks ties in the same way at every replica.
pub type Rank = (Moment, Size, Size)

pub fn Entry.rank(self) -> Rank { (@deadline, @id.gateway, @id.number) }

// The order that NOTES.md gives: by deadline, then by gateway, and then by the order of sending.
pub spec fn precedes(first: Entry, second: Entry) -> Bool {
  if first.deadline != second.deadline { return first.deadline < second.deadline }
  if first.id.gateway != second.id.gateway { return first.id.gateway < second.id.gateway }
  first.id.number < second.id.number
}

pub proof fn ranks_give_that_order(first: Entry, second: Entry) {
  claim (first.rank() < second.rank()) == precedes(first, second)
}

pub spec fn is_in_order(log: [Entry]) -> Bool {
  every later in 0..log.size {
    every earlier in 0..later { precedes(log[earlier], log[later]) }
  }
}

pub spec fn have_same_entries(one: [Entry], other: [Entry]) -> Bool {
  (every entry in one { other.has(entry) }) and every entry in other { one.has(entry) }
}

// This is why a digest can ignore order.
pub proof fn entries_fix_the_log(one: [Entry], other: [Entry]) {
  require is_in_order(one), is_in_order(other), have_same_entries(one, other)

  claim one == other
}

// A digest of a replica's log: the XOR of its entries' hashes. Logs are in order of rank, so two
// with the same entries are the same log, and a repair can take an entry out without hashing the
// rest again. It guards against accidents, and not against a node that lies.
pub type History { digest: [u8; 32] }

// Whether this is the digest of this log.
pub spec fn History.is_of(self, log: [Entry]) -> Bool {
  opaque
  every at in 0..32 { @digest[at] == digest_byte(log, at) }
}

spec fn digest_byte(log: [Entry], at: Int) -> u8 {
  require 0 <= at < 32

  last = log.last() else return 0
  digest_byte(log[..log.size - 1], at) ^ hash(last)[at]
}

pub fn History.empty() -> History {
  claim result.is_of([])

  History { digest: [0; 32] }
}

// Adds an entry, or takes it out if it's already in.
pub fn History.toggle(edit self, entry: Entry) {
  claim @is_toggled(old self, entry)

  bytes = hash(entry)
  for at in 0..32 { @digest[at] ^= bytes[at] }
}

pub spec fn History.is_toggled(self, before: History, entry: Entry) -> Bool {
  opaque
  every at in 0..32 { @digest[at] == (before.digest[at] ^ hash(entry)[at]) }
}

// Toggling an entry adds it at any place in a log, or takes it out from there.
pub proof fn toggle_splices(
  before: History,
  after: History,
  front: [Entry],
  entry: Entry,
  back: [Entry],
) {
  require after.is_toggled(before, entry)

  claim if before.is_of(front + back) { after.is_of(front + [entry] + back) }
  claim if before.is_of(front + [entry] + back) { after.is_of(front + back) }

  prove every at in 0..32 {
    digest_byte(front + [entry] + back, at) == (digest_byte(front + back, at) ^ hash(entry)[at])
  } by {
    splice_byte(front, entry, back, at)
  }
}

proof fn splice_byte(front: [Entry], entry: Entry, back: [Entry], at: Int) {
  require 0 <= at < 32

  claim digest_byte(front + [entry] + back, at) == (digest_byte(front + back, at) ^ hash(entry)[at])

  if back.size > 0 { splice_byte(front, entry, back[..back.size - 1], at) }
}

// All that's given to SHA-256 in working out this log's digest.
spec fn hashed_for(log: [Entry]) -> [List<u8>] { log.map(entry => encode(entry)) }

// Whether working out these two logs' digests turns up a collision in SHA-256 itself.
pub spec fn breaks_sha256(one: [Entry], other: [Entry]) -> Bool {
  any a in hashed_for(one) {
    any b in hashed_for(other) { a != b and sha256.sha256_of(a) == sha256.sha256_of(b) }
  }
}

// No choice of entries, or of which ones are lost, gives two logs the same digest.
pub proof fn digest_fixes_the_log(history: History, one: [Entry], other: [Entry]) {
  require history.is_of(one), history.is_of(other), is_in_order(one), is_in_order(other)

  claim one == other or breaks_sha256(one, other)
}

fn hash(entry: Entry) -> [u8; 32] { sha256.sha256(encode(entry)) }

// No part of an entry is left out of its hash.
pub proof fn encodings_differ(first: Entry, second: Entry) {
  claim if encode(first) == encode(second) { first == second }
}

fn encode(entry: Entry) -> List<u8> {
  var numbers: List<Int> = [entry.deadline.micros(), entry.id.gateway, entry.id.number]
  match entry.command {
    :bid(bid) => numbers.extend([bid.lot, bid.paddle, bid.dollars])
    :close(lot) => numbers.push(lot)
  }

  var encoded = List<u8>()
  for number in numbers { encoded.put_be64(u64.wrap(number)) }
  encoded
}
