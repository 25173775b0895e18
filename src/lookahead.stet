// Works out which free slot each candidate should pick, so that it isn't in a later one's way.
//
// It rehearses the turns as a bipartite matching. A candidate that stays in its slot is fixed
// there, but the others can still be shifted along to make room.

import ./layout { Slot }
import ./seating { Candidate, Turn }

type Seat {
  occupant: Size? = none,
  is_fixed: Bool = false,
  // A search found no way to empty this seat. Remembering that keeps a long overflow cheap.
  is_stuck: Bool = false,
}

type Rehearsal { slots: [Slot], candidates: [Candidate], seats: List<Seat> }

// Returns the best candidate for each slot.
pub fn best_seats(slots: [Slot], candidates: [Candidate], turns: [Turn]) -> List<Size?> {
  var rehearsal = Rehearsal { slots, candidates, seats: List.filled(slots.size, Seat {}) }
  choices = narrowest_first(slots)
  for turn in turns { rehearsal.take_turn(turn, choices) }

  // Shifting has jumbled those that got in, so now each gets its first choice that leaves room for
  // the rest.
  for turn in turns {
    if turn.move != :stay { rehearsal.settle(turn.candidate, choices) }
  }

  rehearsal.seats.map(seat => seat.occupant)
}

// Items don't move for their equals, so reserved slots are filled first, to leave the open ones for
// whatever is added later.
fn narrowest_first(slots: [Slot]) -> List<Size> {
  List<Size>.filled_by(slots.size, at => at).sorted_by(at => match slots[at] {
    :open => Int.max_value()
    :reserved(kinds) => Set.of(kinds).size
  })
}

fn Rehearsal.slot_of(self, candidate: Size) -> Int? {
  @seats.find_where(seat => seat.occupant == candidate)
}

fn Rehearsal.take_turn(edit self, turn: Turn, choices: [Size]) {
  if turn.move != :stay {
    if @slot_of(turn.candidate) is none { _ = @admit(turn.candidate, choices) }
  } else if @candidates[turn.candidate].held_slot is some(held) and held < @slots.size {
    if @admit(turn.candidate, [held]) is not none { @seats[held].is_fixed = true }
  }
}

fn Rehearsal.settle(edit self, candidate: Size, choices: [Size]) {
  current = @slot_of(candidate) else return
  if @seats[current].is_fixed { return }

  @seats[current].occupant = none
  for edit seat in @seats { seat.is_stuck = false }
  chosen = @admit(candidate, choices) else panic("a candidate fits the slot that it just left")
  @seats[chosen].is_fixed = true
}

// Seats a candidate in the first of `choices` that can be emptied for it, and returns that slot.
fn Rehearsal.admit(edit self, candidate: Size, choices: [Size]) -> Size? {
  for slot in choices {
    if @could_take(candidate, slot) and @vacate(slot) {
      @seats[slot].occupant = candidate
      return slot
    }
  }

  none
}

fn Rehearsal.could_take(self, candidate: Size, slot: Size) -> Bool {
  seat = @seats[slot]
  not seat.is_fixed and not seat.is_stuck and @candidates[candidate].qualifies_for(@slots[slot])
}

// A slot that a search has reached, and the earlier step whose occupant would move into it.
type Step { slot: Size, from: Size? }

// Empties a slot, if a breadth-first search finds a chain of moves from it to an empty one.
fn Rehearsal.vacate(edit self, start: Size) -> Bool {
  if @seats[start].occupant is none { return true }

  var steps: List<Step> = [Step { slot: start, from: none }]
  var is_reached = List.filled_by(@slots.size, slot => slot == start)
  for at in 0..@slots.size {
    step = steps.get(at) else break
    occupant = @seats[step.slot].occupant else panic("the search ends at its first empty slot")
    for slot in 0..@slots.size {
      if is_reached[slot] or not @could_take(occupant, slot) { continue }
      is_reached[slot] = true
      steps.push(Step { slot, from: at })
      if @seats[slot].occupant is none {
        @shift_along(steps)
        return true
      }
    }
  }

  for step in steps { @seats[step.slot].is_stuck = true }
  false
}

// Makes the moves that lead to the last step, beginning at that end.
fn Rehearsal.shift_along(edit self, steps: [Step]) {
  var gap = steps.size - 1
  for at, step in reverse steps {
    if at == gap and step.from is some(from) {
      @seats[step.slot].occupant = @seats[steps[from].slot].occupant.take()
      gap = from
    }
  }
}
