// Decides which item gets which slot. Both are named here by their index, counting from 0.

import ./layout { Slot }
import ./lookahead

// All that the decision needs to know about an item.
pub data Candidate { kind: Text, priority: Int, has_content: Bool, held_slot: Size? }

pub fn Candidate.qualifies_for(self, slot: Slot) -> Bool { @has_content and slot.accepts(@kind) }

// What a candidate may do in a turn: keep the slot that it held, find another if it lost that, or
// find its first. At each priority, the turns are taken in this order.
pub type Move = stay | relocate | enter

pub data Turn { candidate: Size, priority: Int, move: Move }

// Returns the candidate in each slot. The lookahead only chooses among the slots that are free for
// a candidate, so no mistake in it could put an item where it doesn't belong.
pub fn assign(slots: [Slot], candidates: [Candidate]) -> List<Size?> {
  turns = turns_in_order(candidates)
  best = lookahead.best_seats(slots, candidates, turns)
  var seats = List<Size?>.filled(slots.size, none)
  for turn in turns {
    if seats.has(turn.candidate) { continue }
    preferred = best.find(turn.candidate)
    if free_slot(slots, seats, candidates[turn.candidate], turn.move, preferred) is some(slot) {
      seats[slot] = turn.candidate
    }
  }

  seats
}

fn turns_in_order(candidates: [Candidate]) -> List<Turn> {
  var turns = List<Turn>()
  for candidate, Candidate { priority, held_slot, .. } in candidates {
    if held_slot is none {
      turns.push(Turn { candidate, priority, move: :enter })
    } else {
      turns.push(Turn { candidate, priority, move: :stay })
      turns.push(Turn { candidate, priority, move: :relocate })
    }
  }

  // The sort is stable, so the list's order settles a tie.
  turns.sort_with(goes_before)
  turns
}

fn goes_before(a: Turn, b: Turn) -> Bool {
  a.priority > b.priority or (a.priority == b.priority and Int(a.move) < Int(b.move))
}

fn free_slot(
  slots: [Slot],
  seats: [Size?],
  candidate: Candidate,
  move: Move,
  preferred: Int?,
) -> Size? {
  var chosen: Size? = none
  for at, slot in slots {
    if move == :stay and candidate.held_slot != at { continue }
    if seats[at] is not none or not candidate.qualifies_for(slot) { continue }
    if chosen is none or at == preferred { chosen = at }
  }

  chosen
}
