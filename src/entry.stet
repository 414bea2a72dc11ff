// What the replicas put in order, and how they compare what they have.
import sha256 { sha256, sha256_of }
import ./auction { Command }

// A gateway numbers its requests from 0.
pub data RequestId { gateway: Size, number: Size }

pub data Entry { id: RequestId, deadline: Moment, command: Command }

// Whether this is the request that was sent. Only its deadline may differ, and only by being later.
pub spec fn Entry.carries(self, sent: Entry) -> Bool {
  @id == sent.id and @command == sent.command and @deadline >= sent.deadline
}

// Entries are ordered by deadline. The id breaks ties in the same way at every replica.
pub type Rank = (Moment, Size, Size)

pub fn Entry.rank(self) -> Rank { (@deadline, @id.gateway, @id.number) }

// The order that NOTES.md gives: by deadline, then by gateway, and then by the order of sending.
pub spec fn precedes(first: Entry, second: Entry) -> Bool {
  if first.deadline != second.deadline { return first.deadline < second.deadline }
  if first.id.gateway != second.id.gateway { return first.id.gateway < second.id.gateway }
  first.id.number < second.id.number
}

pub proof fn ranks_give_that_order(first: Entry, second: Entry) {
  claim (first.rank() < second.rank()) == precedes(first, second)
}

pub spec fn is_in_order(log: [Entry]) -> Bool {
  every later in 0..log.size {
    every earlier in 0..later { precedes(log[earlier], log[later]) }
  }
}

// A digest of a replica's log. Each entry is hashed together with the digest of those before it.
// Hashes that were only XORed would be cheaper to repair, but some of any 257 of them cancel.
pub type History { digest: [u8; 32] }

// Whether this is the digest of this log.
pub spec fn History.is_of(self, log: [Entry]) -> Bool {
  opaque
  @digest[..] == sha256_of(preimage(log))
}

// The bytes whose hash is this log's digest.
spec fn preimage(log: [Entry]) -> [u8] {
  last = log.last() else return []
  sha256_of(preimage(log[..log.size - 1])) + encode(last)
}

pub fn History.empty() -> History {
  claim result.is_of([])

  History { digest: sha256([]) }
}

pub fn History.add(edit self, entry: Entry) {
  claim @extends(old self, entry)

  @digest = sha256(@digest[..] + encode(entry))
}

pub spec fn History.extends(self, before: History, entry: Entry) -> Bool {
  opaque
  @digest[..] == sha256_of(before.digest[..] + encode(entry))
}

pub proof fn add_appends(before: History, after: History, log: [Entry], entry: Entry) {
  require after.extends(before, entry)

  claim if before.is_of(log) { after.is_of(log + [entry]) }
}

// Whether working out these two logs' digests turns up a collision in SHA-256 itself.
pub spec fn breaks_sha256(one: [Entry], other: [Entry]) -> Bool {
  if preimage(one) != preimage(other) {
    return sha256_of(preimage(one)) == sha256_of(preimage(other))
  }

  one.size > 0 and other.size > 0 and breaks_sha256(one[..one.size - 1], other[..other.size - 1])
}

// No choice of entries, or of which ones are lost, gives two logs the same digest.
pub proof fn digest_fixes_the_log(history: History, one: [Entry], other: [Entry]) {
  require history.is_of(one), history.is_of(other)

  claim one == other or breaks_sha256(one, other)

  same_hash_fixes_the_log(one, other)
}

proof fn same_hash_fixes_the_log(one: [Entry], other: [Entry]) {
  require sha256_of(preimage(one)) == sha256_of(preimage(other))

  claim one == other or breaks_sha256(one, other)

  if preimage(one) == preimage(other) and one.size > 0 and other.size > 0 {
    same_hash_fixes_the_log(one[..one.size - 1], other[..other.size - 1])
    encodings_differ(one[one.size - 1], other[other.size - 1])
  }
}

// No part of an entry is left out of its hash.
pub proof fn encodings_differ(first: Entry, second: Entry) {
  claim if encode(first) == encode(second) { first == second }
}

fn encode(entry: Entry) -> List<u8> {
  var numbers: List<Int> = [entry.deadline.micros(), entry.id.gateway, entry.id.number]
  match entry.command {
    :bid(bid) => numbers.extend([bid.lot, bid.paddle, bid.dollars])
    :close(lot) => numbers.push(lot)
  }

  var encoded = List<u8>()
  for number in numbers { encoded.put_be64(u64.wrap(number)) }
  encoded
}
