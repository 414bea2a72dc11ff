// Which bids a gateway still takes. A last call stops it on one lot, and a barn's signoff on all of
// them. A barn tells the ring of either only once the bids that it took have committed.
import ./auction { Lot }
import ./messages { Packet, ring }
import ./outbox { Outbox }

pub type Intake {
  pub readonly stopped: Set<Lot> = Set(),  // A last call has ended its bidding on these lots.
  pub readonly has_signed_off: Bool = false,
}
  // It never goes back to a lot, and a barn that has signed off doesn't come back.
  claim every method {
    every lot in old @stopped { @stopped.has(lot) }
  }
  claim every method {
    if old @has_signed_off { @has_signed_off }
  }

pub fn Intake.new() -> Intake { Intake {} }

pub fn Intake.is_open(self, lot: Lot) -> Bool { not @has_signed_off and not @stopped.has(lot) }

// Returns false if it had stopped on this lot already.
pub fn Intake.stop(edit self, lot: Lot) -> ignorable Bool { @stopped.add(lot) }

pub fn Intake.sign_off(edit self) { @has_signed_off = true }

// Whether it has stopped taking bids on the lot, and all that it took have committed.
pub spec fn Intake.has_finished(self, outbox: Outbox, lot: Lot) -> Bool {
  (@stopped.has(lot) or @has_signed_off) and outbox.has_settled(lot)
}

// A barn's answer to the lot's last call, if it has been called and is ready to give one.
pub fn Intake.answer(self, outbox: Outbox, lot: Lot) -> List<Packet> {
  claim every packet in result {
    packet == :to_gateway(ring, :finished(outbox.gateway, lot)) and @has_finished(outbox, lot)
  }

  if not @stopped.has(lot) or outbox.has_pending_bid(lot) { return [] }
  [:to_gateway(ring, :finished(outbox.gateway, lot))]
}

// A barn stays until its bids have committed. Once the ring has word it closes lots without asking,
// and a closing entry could overtake a bid that was still on its way.
pub fn Intake.has_left(self, outbox: Outbox) -> Bool { @has_signed_off and outbox.is_empty() }

pub fn Intake.word_of_signoff(self, outbox: Outbox) -> List<Packet> {
  if @has_left(outbox) { [:to_gateway(ring, :signed_off(outbox.gateway))] } else { [] }
}
