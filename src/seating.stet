// Decides which item gets which slot. Both are named here by their index, counting from 0.

import ./layout { Slot }
import ./lookahead

// All that the decision needs to know about an item.
pub data Candidate { kind: Text, priority: Int, has_content: Bool, held_slot: Size? }

pub fn Candidate.qualifies_for(self, slot: Slot) -> Bool { @has_content and slot.accepts(@kind) }

// What a candidate may do in a turn: keep the slot that it held, find another if it lost that, or
// find its first. At each priority, the turns are taken in this order.
pub type Move = stay | relocate | enter

pub data Turn { candidate: Size, priority: Int, move: Move }

// Returns the candidate in each slot. The lookahead only chooses among the slots that are free for
// a candidate, so no mistake in it could put an item where it doesn't belong.
pub fn assign(slots: [Slot], candidates: [Candidate]) -> List<Size?> {
  spec hold_one_each = no_slot_held_twice(candidates)

  claim is_legal(slots, candidates, result)
  claim if hold_one_each {
    every at in 0..candidates.size {
      keeps_slot_unless_outranked(slots, candidates, result, at)
        and is_seated_unless_full(slots, candidates, result, at)
    }
  }

  turns = turns_in_order(candidates)
  best = lookahead.best_seats(slots, candidates, turns)
  var seats = List<Size?>.filled(slots.size, none)
  for done, turn in turns {
    invariant is_legal(slots, candidates, seats)
    invariant if hold_one_each {
      every at in 0..done { was_honored(slots, candidates, seats, turns[at]) }
    }

    invariant every at in done..turns.size { outranks_none_seated(candidates, seats, turns[at]) }

    if seats.has(turn.candidate) { continue }
    preferred = best.find(turn.candidate)
    if free_slot(slots, seats, candidates[turn.candidate], turn.move, preferred) is some(slot) {
      seats[slot] = turn.candidate
    }
  }

  seats
}

fn turns_in_order(candidates: [Candidate]) -> List<Turn> {
  claim are_turns_of(result, candidates, candidates.size)
  claim every later in 0..result.size {
    every at in 0..later { not goes_before(result[later], result[at]) }
  }

  var turns = List<Turn>()
  for candidate, Candidate { priority, held_slot, .. } in candidates {
    if held_slot is none {
      turns.push(Turn { candidate, priority, move: :enter })
    } else {
      turns.push(Turn { candidate, priority, move: :stay })
      turns.push(Turn { candidate, priority, move: :relocate })
    }
  }

  // The sort is stable, so the list's order settles a tie.
  turns.sort_with(goes_before)
  turns
}

fn goes_before(a: Turn, b: Turn) -> Bool {
  a.priority > b.priority or (a.priority == b.priority and Int(a.move) < Int(b.move))
}

fn free_slot(
  slots: [Slot],
  seats: [Size?],
  candidate: Candidate,
  move: Move,
  preferred: Int?,
) -> Size? {
  require seats.size == slots.size
  claim if result is some(at) {
    at < slots.size and may_take(slots, seats, candidate, move, at)
  }

  claim if result is none {
    every at in 0..slots.size { not may_take(slots, seats, candidate, move, at) }
  }

  var chosen: Size? = none
  for at in 0..slots.size {
    if may_take(slots, seats, candidate, move, at) and (chosen is none or at == preferred) {
      chosen = at
    }
  }

  chosen
}

fn may_take(slots: [Slot], seats: [Size?], candidate: Candidate, move: Move, at: Size) -> Bool {
  seats[at] is none
    and (move != :stay or candidate.held_slot == at)
    and candidate.qualifies_for(slots[at])
}

pub spec fn no_slot_held_twice(candidates: [Candidate]) -> Bool {
  every i, a in candidates {
    every j, b in candidates { i == j or a.held_slot is none or a.held_slot != b.held_slot }
  }
}

// Each seated candidate qualifies for its slot, and has no other.
pub spec fn is_legal(slots: [Slot], candidates: [Candidate], seats: [Size?]) -> Bool {
  seats.size == slots.size and every slot, seat in seats {
    if seat is some(at) {
      at < candidates.size
        and candidates[at].qualifies_for(slots[slot])
        and every other in 0..seats.size { other == slot or seats[other] != seat }
    }
  }
}

pub spec fn keeps_slot_unless_outranked(
  slots: [Slot],
  candidates: [Candidate],
  seats: [Size?],
  at: Int,
) -> Bool {
  held = candidates[at].held_slot else return true
  if held >= slots.size or not candidates[at].qualifies_for(slots[held]) { return true }
  seats[held] is some(other)
    and (other == at or candidates[other].priority > candidates[at].priority)
}

pub spec fn is_seated_unless_full(
  slots: [Slot],
  candidates: [Candidate],
  seats: [Size?],
  at: Int,
) -> Bool {
  (any seat in seats { seat is some(other) and other == at }) or every slot, seat in seats {
    if candidates[at].qualifies_for(slots[slot]) {
      seat is some(other) and candidates[other].priority >= candidates[at].priority
    }
  }
}

// Each of the first `count` candidates has a turn to look for a slot, and one to stay if it held
// one.
spec fn are_turns_of(turns: [Turn], candidates: [Candidate], count: Int) -> Bool {
  (every turn in turns {
    turn.candidate < candidates.size and turn.priority == candidates[turn.candidate].priority
  })
    and every at in 0..count {
      has_turn(turns, at, false) and (candidates[at].held_slot is none or has_turn(turns, at, true))
    }
}

spec fn has_turn(turns: [Turn], candidate: Int, is_to_stay: Bool) -> Bool {
  any turn in turns {
    turn.candidate == candidate and (turn.move == :stay) == is_to_stay
  }
}

spec fn was_honored(slots: [Slot], candidates: [Candidate], seats: [Size?], turn: Turn) -> Bool {
  if turn.move == :stay {
    keeps_slot_unless_outranked(slots, candidates, seats, turn.candidate)
  } else {
    is_seated_unless_full(slots, candidates, seats, turn.candidate)
  }
}

// Before a turn to stay, the only equals that are seated are those that stayed themselves.
spec fn outranks_none_seated(candidates: [Candidate], seats: [Size?], turn: Turn) -> Bool {
  every slot, seat in seats {
    if seat is some(at) {
      candidates[at].priority > turn.priority
        or (candidates[at].priority == turn.priority
          and (turn.move != :stay or candidates[at].held_slot == slot))
    }
  }
}
