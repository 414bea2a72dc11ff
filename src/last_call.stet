// The ring's side of a last call. It holds back a lot's closing entry until every gateway has
// stopped taking bids on it, and all that they took have committed. None of this goes by a clock.
part of gateway

// Which barns the ring is waiting for. A barn's own stays empty.
pub type LastCalls {
  pub readonly barn_count: Size,
  awaited: Map<Lot, Set<Size>> = Map(),  // The barns yet to answer each unfinished last call.
  gone: Set<Size> = Set(),               // The ring has word that these barns have signed off.
  // Each lot in the order of its hammer. `awaited` loses that order whenever a lot is removed.
  hammered: List<Lot> = [],
}
  claim every lot, _ in @awaited { @hammered.has(lot) }
  claim every method except [begin] { @hammered == old @hammered }
  // It doesn't await a barn that has gone.
  claim every _, barns in @awaited {
    every barn in barns { 1 <= barn <= @barn_count and not @gone.has(barn) }
  }

// Calls every barn that's still there.
fn LastCalls.begin(edit self, lot: Lot) -> List<Packet> {
  claim @hammered == old @hammered + [lot]

  barns = Set.of(List.filled_by(@barn_count, at => Size(at + 1))).difference(@gone)
  prove every barn in 1..=@barn_count { barns.has(barn) or @gone.has(barn) }
  calls = call(barns, lot)
  @hammered.push(lot)
  @awaited[lot] = barns
  calls
}

fn LastCalls.unanswered(self) -> List<Packet> {
  var calls = List<Packet>()
  for lot, barns in @awaited { calls.append(call(barns, lot)) }
  calls
}

fn call(barns: Set<Size>, lot: Lot) -> List<Packet> {
  barns.map(barn => Packet.to_gateway(barn, :last_call(lot)))
}

fn LastCalls.note_answer(edit self, barn: Size, lot: Lot) {
  if edit @awaited.get(lot) is some(barns) { barns.swap_remove(barn) }
}

// Returns the lots that no barn holds up any more, in the order of their hammers.
fn LastCalls.note_signoff(edit self, barn: Size) -> List<Lot> {
  if not @gone.add(barn) { return [] }
  for _, edit barns in @awaited { barns.swap_remove(barn) }
  @hammered.filter(lot => @has_every_answer(lot))
}

// This is false before the lot's last call begins, and after it ends.
fn LastCalls.has_every_answer(self, lot: Lot) -> Bool {
  @awaited.get(lot) is some(barns) and barns.is_empty()
}

fn LastCalls.end(edit self, lot: Lot) { @awaited.swap_remove(lot) }

// The ring stops taking bids on the lot, and calls the barns.
fn Gateway.begin_last_call(edit self, lot: Lot, now: Moment) -> List<Packet> {
  require @has_last_call and @number == ring

  claim every packet in result { @may_send(packet) }

  if not @intake.stop(lot) { return [] }
  calls = @last_calls.begin(lot)
  calls + @close_if_free(lot, now)
}

// The ring places the closing entry once every barn has answered or signed off, and its own bids on
// the lot have committed.
fn Gateway.close_if_free(edit self, lot: Lot, now: Moment) -> List<Packet> {
  claim every packet in result { @may_send(packet) }
  claim every log: List<Placement> {
    if (old @outbox).follows(log) { @outbox.follows(log) }
  }

  // It closes this lot unless it's held up, and leaves the others as they were.
  claim if (old @last_calls.awaited).has(lot) { @has_closed(lot) or @is_held_up(lot) }
  claim every other: Lot {
    if (old self).has_closed(other) { @has_closed(other) }
  }

  claim every other: Lot {
    if (old self).is_held_up(other) { @is_held_up(other) }
  }

  claim every other: Lot {
    if (old @last_calls.awaited).has(other) { @last_calls.awaited.has(other) or @has_closed(other) }
  }

  if not @last_calls.has_every_answer(lot) or @outbox.has_pending_bid(lot) { return [] }
  @last_calls.end(lot)
  @outbox.submit(:close(lot), now)
}

// The ring stops waiting for a barn, and places the closes that this frees in the order of their
// hammers. The leader may still restamp any of them.
fn Gateway.excuse(edit self, barn: Size, now: Moment) -> List<Packet> {
  proved require @heard.has(:signed_off(barn))

  claim every packet in result { @may_send(packet) }
  claim every log: List<Placement> {
    if (old @outbox).follows(log) { @outbox.follows(log) }
  }

  claim @last_calls.gone.has(barn)
  claim every other in old @last_calls.gone { @last_calls.gone.has(other) }
  claim if (old self).has_closed_all_it_can() { @has_closed_all_it_can() }

  freed = @last_calls.note_signoff(barn)
  var packets = List<Packet>()
  spec was_prompt = (old self).has_closed_all_it_can() and @number == ring
  for at, lot in freed {
    invariant every it in freed { @has_closed(it) or @last_calls.awaited.has(it) }
    invariant if was_prompt {
      every it in @intake.stopped { @has_closed(it) or @is_held_up(it) or freed[at..].has(it) }
    }

    packets.append(@close_if_free(lot, now))
  }

  packets
}

// The first rule, which is that the ring closes no lot too soon.

// Whether it counts a barn as gone only on its word, and awaits each barn until it has heard from
// it.
spec fn Gateway.awaits_every_barn_it_must(self) -> Bool {
  (every barn in @last_calls.gone { @heard.has(:signed_off(barn)) })
    and every lot, barns in @last_calls.awaited {
      @has_last_call
        and @number == ring
        and @intake.stopped.has(lot)
        and every barn in 1..=@last_calls.barn_count {
          barns.has(barn) or @has_heard_from(barn, lot)
        }
    }
}

// Whether, with last calls, it has closed only lots that it may close, and each only once.
spec fn Gateway.has_closed_only_what_it_may(self) -> Bool {
  (every entry in @outbox.placed {
    if @has_last_call and entry.command is :close(lot) { @may_close(lot) }
  })
    and every later in 0..@outbox.placed.size {
      if @has_last_call and @outbox.placed[later].command is :close(_) {
        every earlier in 0..later {
          @outbox.placed[earlier].command != @outbox.placed[later].command
        }
      }
    }
}

// Whether this is the ring, and it knows that every gateway has finished with the lot.
pub spec fn Gateway.may_close(self, lot: Lot) -> Bool {
  @number == ring
    and @intake.stopped.has(lot)
    and @has_finished(lot)
    and not @last_calls.awaited.has(lot)
    and every barn in 1..=@last_calls.barn_count { @has_heard_from(barn, lot) }
}

// Whether this barn has answered the lot's last call, or sent word of a signoff.
pub spec fn Gateway.has_heard_from(self, barn: Size, lot: Lot) -> Bool {
  @heard.has(:finished(barn, lot)) or @heard.has(:signed_off(barn))
}

pub proof fn barn_has_answered(gateway: Gateway, barn: Size, lot: Lot) {
  require gateway.may_close(lot), 1 <= barn <= gateway.last_calls.barn_count

  claim gateway.has_heard_from(barn, lot)
}

// The second rule, which is that the ring puts off no close without a cause.

pub spec fn Gateway.has_closed(self, lot: Lot) -> Bool {
  any entry in @outbox.placed { entry.command == :close(lot) }
}

pub spec fn Gateway.awaits(self, barn: Size, lot: Lot) -> Bool {
  @last_calls.awaited.get(lot) is some(barns) and barns.has(barn)
}

// Whether a last call still lacks a barn's answer, or the commit of one of the ring's own bids.
pub spec fn Gateway.is_held_up(self, lot: Lot) -> Bool {
  @last_calls.awaited.get(lot) is some(barns) and (barns.size > 0 or not @outbox.has_settled(lot))
}

// Whether it has noted every signoff that it has heard of, and closed every lot that it can.
pub spec fn Gateway.is_prompt(self) -> Bool {
  @has_closed_all_it_can() and every message in @heard {
    if message is :signed_off(barn) { @last_calls.gone.has(barn) }
  }
}

spec fn Gateway.has_closed_all_it_can(self) -> Bool {
  @number != ring or every lot in @intake.stopped { @has_closed(lot) or @is_held_up(lot) }
}

// A lot that the ring hasn't closed is waiting for one of the ring's own bids, or for a barn that
// it has no word from.
pub proof fn waits_only_for_those_present(gateway: Gateway, lot: Lot) {
  require gateway.number == ring and gateway.is_prompt() and gateway.intake.stopped.has(lot)

  claim gateway.has_closed(lot)
    or not gateway.has_finished(lot)
    or any barn in 1..=gateway.last_calls.barn_count {
      gateway.awaits(barn, lot) and not gateway.heard.has(:signed_off(barn))
    }

  if gateway.last_calls.awaited.get(lot) is some(barns) and barns.keys().first() is some(barn) {
    prove gateway.awaits(barn, lot) and 1 <= barn <= gateway.last_calls.barn_count
  }
}
