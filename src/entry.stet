// What the replicas put in order, and how they compare what they have.
import sha256
import ./auction { Command }

// A gateway numbers its requests from 0.
pub data RequestId { gateway: Size, number: Size }

pub data Entry { id: RequestId, deadline: Moment, command: Command }

// Entries are ordered by deadline. The id breaks ties in the same way at every replica.
pub type Rank = (Moment, Size, Size)

pub fn Entry.rank(self) -> Rank { (@deadline, @id.gateway, @id.number) }

// The order that NOTES.md gives: by deadline, then by gateway, and then by the order of sending.
pub spec fn precedes(first: Entry, second: Entry) -> Bool {
  if first.deadline != second.deadline { return first.deadline < second.deadline }
  if first.id.gateway != second.id.gateway { return first.id.gateway < second.id.gateway }
  first.id.number < second.id.number
}

pub proof fn ranks_give_that_order(first: Entry, second: Entry) {
  claim (first.rank() < second.rank()) == precedes(first, second)
}

pub spec fn is_in_order(log: [Entry]) -> Bool {
  every later in 0..log.size {
    every earlier in 0..later { precedes(log[earlier], log[later]) }
  }
}

// A digest of a replica's log: the XOR of its entries' hashes. Logs are in order of rank, so two
// with the same entries are the same log, and a repair can take an entry out without hashing the
// rest again. It guards against accidents, and not against a node that lies.
pub type History { digest: [u8; 32] }

pub fn History.empty() -> History { History { digest: [0; 32] } }

// Adds an entry, or takes it out if it's already in.
pub fn History.toggle(edit self, entry: Entry) {
  hash = sha256.sha256(encode(entry))
  for at in 0..32 { @digest[at] ^= hash[at] }
}

fn encode(entry: Entry) -> List<u8> {
  var numbers: List<Int> = [entry.deadline.micros(), entry.id.gateway, entry.id.number]
  match entry.command {
    :bid(bid) => numbers.extend([bid.lot, bid.paddle, bid.dollars])
    :close(lot) => numbers.push(lot)
  }

  var encoded = List<u8>()
  for number in numbers { encoded.put_be64(u64.wrap(number)) }
  encoded
}
