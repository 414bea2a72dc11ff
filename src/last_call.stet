// A last call: the ring holds back a lot's closing entry until every gateway has stopped taking
// bids on it, and all that they took have committed. None of this goes by a clock.
part of gateway

// Whether this barn has answered the lot's last call, or sent word of a signoff.
pub spec fn Gateway.has_heard_from(self, barn: Size, lot: Lot) -> Bool {
  @heard.has(:finished(barn, lot)) or @heard.has(:signed_off(barn))
}

// Whether this is the ring, and it knows that every gateway has finished with the lot.
pub spec fn Gateway.may_close(self, lot: Lot) -> Bool {
  @number == ring
    and @intake.stopped.has(lot)
    and @has_finished(lot)
    and not @awaited.has(lot)
    and every barn in 1..=@barn_count { @has_heard_from(barn, lot) }
}

pub spec fn Gateway.has_closed(self, lot: Lot) -> Bool {
  any entry in @outbox.placed { entry.command == :close(lot) }
}

pub spec fn Gateway.awaits(self, barn: Size, lot: Lot) -> Bool {
  @awaited.get(lot) is some(barns) and barns.has(barn)
}

// Whether a last call still lacks a barn's answer, or the commit of one of the ring's own bids.
pub spec fn Gateway.is_held_up(self, lot: Lot) -> Bool {
  @awaited.get(lot) is some(barns) and (barns.size > 0 or not @outbox.has_settled(lot))
}

// Whether it has noted every signoff that it has heard of, and closed every lot that it can.
pub spec fn Gateway.is_prompt(self) -> Bool {
  @has_closed_all_it_can() and every message in @heard {
    if message is :signed_off(barn) { @gone.has(barn) }
  }
}

spec fn Gateway.has_closed_all_it_can(self) -> Bool {
  @number != ring or every lot in @intake.stopped { @has_closed(lot) or @is_held_up(lot) }
}

// A lot that the ring hasn't closed is waiting for one of the ring's own bids, or for a barn that
// it has no word from.
pub proof fn waits_only_for_those_present(gateway: Gateway, lot: Lot) {
  require gateway.number == ring and gateway.is_prompt() and gateway.intake.stopped.has(lot)

  claim gateway.has_closed(lot)
    or not gateway.has_finished(lot)
    or any barn in 1..=gateway.barn_count {
      gateway.awaits(barn, lot) and not gateway.heard.has(:signed_off(barn))
    }

  if gateway.awaited.get(lot) is some(barns) and barns.keys().first() is some(barn) {
    prove gateway.awaits(barn, lot) and 1 <= barn <= gateway.barn_count
  }
}

pub proof fn barn_has_answered(gateway: Gateway, barn: Size, lot: Lot) {
  require gateway.may_close(lot), 1 <= barn <= gateway.barn_count

  claim gateway.has_heard_from(barn, lot)
}

// The ring stops taking bids on the lot, and calls every barn that's still there.
fn Gateway.hammer(edit self, lot: Lot, now: Moment) -> List<Packet> {
  require @has_last_call and @number == ring

  claim every packet in result { @may_send(packet) }

  if not @intake.stop(lot) { return [] }
  barns = Set.of(List.filled_by(@barn_count, at => Size(at + 1))).difference(@gone)
  prove every barn in 1..=@barn_count { barns.has(barn) or @gone.has(barn) }
  calls = call(barns, lot)
  @awaited[lot] = barns
  calls + @wrap_up(lot, now)
}

fn call(barns: Set<Size>, lot: Lot) -> List<Packet> {
  barns.map(barn => Packet.to_gateway(barn, :last_call(lot)))
}

// Once this gateway has stopped and its bids have committed, a barn tells the ring. The ring
// places the closing entry, if every barn has told it so or has signed off.
fn Gateway.wrap_up(edit self, lot: Lot, now: Moment) -> List<Packet> {
  claim every packet in result { @may_send(packet) }

  // The ring closes this lot unless it's held up, and leaves the others as they were.
  claim if (old @awaited).has(lot) { @has_closed(lot) or @is_held_up(lot) }
  claim every other: Lot {
    if (old self).has_closed(other) { @has_closed(other) }
  }

  claim every other: Lot {
    if (old self).is_held_up(other) { @is_held_up(other) }
  }

  claim every other: Lot {
    if (old @awaited).has(other) { @awaited.has(other) or @has_closed(other) }
  }

  if @number != ring { return @intake.answer(@outbox, lot) }
  barns = @awaited.get(lot) else return []  // The lot is still open, or is closed already.
  if not barns.is_empty() or @outbox.has_pending_bid(lot) { return [] }
  @awaited.swap_remove(lot)
  @submit(:close(lot), now)
}

// The ring stops waiting for a barn, and places the closes that this frees in the order of their
// hammers. The leader may still restamp any of them.
fn Gateway.excuse(edit self, barn: Size, now: Moment) -> List<Packet> {
  proved require @heard.has(:signed_off(barn))

  claim every packet in result { @may_send(packet) }
  claim every log: List<Placement> {
    if (old @outbox).follows(log) { @outbox.follows(log) }
  }

  claim @gone.has(barn) and every other in old @gone { @gone.has(other) }
  claim if (old self).has_closed_all_it_can() { @has_closed_all_it_can() }

  if not @gone.add(barn) { return [] }
  for _, edit barns in @awaited { barns.swap_remove(barn) }
  var packets = List<Packet>()
  spec was_prompt = (old self).has_closed_all_it_can() and @number == ring
  lots = @intake.stopped.keys()
  for at, lot in lots {
    invariant if was_prompt {
      every it in lots { @has_closed(it) or @awaited.has(it) }
    }

    invariant if was_prompt {
      every it in lots[..at] { @has_closed(it) or @is_held_up(it) }
    }

    packets.append(@wrap_up(lot, now))
  }

  packets
}
