import ./entry { RequestId }
import ./samples { at_ms, stamped }

test "entries come out in deadline order, each at its deadline" {
  var hold = Hold()
  expect hold.admit(stamped(0, 20)) and hold.admit(stamped(1, 10))
  expect hold.next_deadline() == at_ms(10)
  expect hold.release(at_ms(9)) is none
  expect hold.release(at_ms(10)) == stamped(1, 10)
  expect hold.release(at_ms(19)) is none
  expect hold.release(at_ms(500)) == stamped(0, 20)
  expect hold.next_deadline() is none
}

test "the id breaks a tie, and a second copy is held only once" {
  var hold = Hold()
  for number in [1, 0, 1] { expect hold.admit(stamped(number, 10)) }
  expect hold.release(at_ms(10)) == stamped(0, 10)
  expect hold.release(at_ms(10)) == stamped(1, 10)
  expect hold.release(at_ms(10)) is none
}

test "equal deadlines go by gateway, with the ring first, and only then by number" {
  from_ring = stamped(7, 10)
  from_barn = Entry { ..stamped(0, 10), id: RequestId { gateway: 1, number: 0 } }
  var hold = Hold()
  expect hold.admit(from_barn) and hold.admit(from_ring)
  expect hold.release(at_ms(10)) == from_ring
  expect hold.release(at_ms(10)) == from_barn
}

test "an entry is late only if a later one has been released" {
  var hold = Hold()
  expect hold.admit(stamped(0, 10))
  expect hold.release(at_ms(50)) == stamped(0, 10)
  expect not hold.admit(stamped(1, 9)) and not hold.admit(stamped(0, 10))
  expect hold.admit(stamped(2, 11))
}

test "skipping drops what it passes, and never goes back" {
  var hold = Hold()
  expect hold.admit(stamped(0, 10)) and hold.admit(stamped(1, 30))
  hold.skip_to(stamped(2, 20).rank())
  hold.skip_to(stamped(3, 5).rank())
  expect not hold.admit(stamped(4, 15))
  expect hold.release(at_ms(99)) == stamped(1, 30)
}
