// Works out which free slot each candidate should pick, so that it isn't in a later one's way.
//
// It rehearses the turns as a bipartite matching. A candidate that stays in its slot is fixed
// there, but the others can still be shifted along to make room.

import ./layout { Slot }
import ./seating { Candidate, Turn }

type Seat {
  occupant: Size? = none,
  is_fixed: Bool = false,
  // If the search that reached this seat failed, there's no way to empty it until an occupant
  // moves. Remembering that keeps a long overflow cheap.
  is_searched: Bool = false,
}

// The open slots, or those that are reserved for one kind. Many occupants can use the same group,
// and going through it for each of them would take time in the cube of the slots.
type Group { slots: List<Size> = [], is_searched: Bool = false }

// Returns the group's slots, unless it's been searched already.
fn Group.search(edit self) -> List<Size> {
  if replace(edit @is_searched, true) { [] } else { @slots }
}

type Rehearsal {
  slots: [Slot],
  candidates: [Candidate],
  seats: List<Seat>,
  open: Group = Group {},
  reserved: Map<Text, Group> = Map(),
}

fn Rehearsal.new(slots: [Slot], candidates: [Candidate]) -> Rehearsal {
  var rehearsal = Rehearsal { slots, candidates, seats: List.filled(slots.size, Seat {}) }
  for at, slot in slots {
    match slot {
      :open => rehearsal.open.slots.push(at)
      :reserved(kinds) => {
        for kind in kinds {
          rehearsal.reserved.get_or_insert(kind, Group {}).slots.push(at)
        }
      }
    }
  }

  rehearsal
}

// Returns the best candidate for each slot.
pub fn best_seats(slots: [Slot], candidates: [Candidate], turns: [Turn]) -> List<Size?> {
  var rehearsal = Rehearsal(slots, candidates)
  choices = narrowest_first(slots)
  for turn in turns { rehearsal.take_turn(turn, choices) }

  // Shifting has jumbled those that got in, so now each gets its first choice that leaves room for
  // the rest.
  for turn in turns {
    if turn.move != :stay { rehearsal.settle(turn.candidate, choices) }
  }

  rehearsal.seats.map(seat => seat.occupant)
}

// Items don't move for their equals, so reserved slots are filled first, to leave the open ones for
// whatever is added later.
fn narrowest_first(slots: [Slot]) -> List<Size> {
  List<Size>.filled_by(slots.size, at => at).sorted_by(at => match slots[at] {
    :open => Int.max_value()
    :reserved(kinds) => Set.of(kinds).size
  })
}

fn Rehearsal.slot_of(self, candidate: Size) -> Int? {
  @seats.find_where(seat => seat.occupant == candidate)
}

fn Rehearsal.take_turn(edit self, turn: Turn, choices: [Size]) {
  if turn.move != :stay {
    if @slot_of(turn.candidate) is none { _ = @admit(turn.candidate, choices) }
  } else if @candidates[turn.candidate].held_slot is some(held) and held < @slots.size {
    if @admit(turn.candidate, [held]) is not none { @seats[held].is_fixed = true }
  }
}

fn Rehearsal.settle(edit self, candidate: Size, choices: [Size]) {
  current = @slot_of(candidate) else return
  if @seats[current].is_fixed { return }

  @seats[current].occupant = none
  @forget_searches()
  chosen = @admit(candidate, choices) else panic("a candidate fits the slot that it just left")
  @seats[chosen].is_fixed = true
}

// Seats a candidate in the first of `choices` that can be emptied for it, and returns that slot.
fn Rehearsal.admit(edit self, candidate: Size, choices: [Size]) -> Size? {
  for slot in choices {
    if @could_take(candidate, slot) and @vacate(slot) {
      @seats[slot].occupant = candidate
      return slot
    }
  }

  none
}

fn Rehearsal.could_take(self, candidate: Size, slot: Size) -> Bool {
  seat = @seats[slot]
  not seat.is_fixed and not seat.is_searched and @candidates[candidate].qualifies_for(@slots[slot])
}

// A slot that a search has reached, and the earlier step whose occupant would move into it.
type Step { slot: Size, from: Size? }

// Empties a slot, if a breadth-first search finds a chain of moves from it to an empty one.
fn Rehearsal.vacate(edit self, start: Size) -> Bool {
  if @seats[start].occupant is none { return true }

  var steps: List<Step> = [Step { slot: start, from: none }]
  @seats[start].is_searched = true
  for at in 0..@slots.size {
    step = steps.get(at) else break
    occupant = @seats[step.slot].occupant else panic("the search ends at its first empty slot")
    for slot in @search_groups(@candidates[occupant].kind) {
      if @seats[slot].is_fixed or @seats[slot].is_searched { continue }
      @seats[slot].is_searched = true
      steps.push(Step { slot, from: at })
      if @seats[slot].occupant is none {
        @shift_along(steps)
        @forget_searches()
        return true
      }
    }
  }

  false
}

// Returns the slots that accept a kind, apart from those in a group that's been searched already.
fn Rehearsal.search_groups(edit self, kind: Str) -> List<Size> {
  var found = @open.search()
  if edit @reserved.get(kind) is some(group) { found += group.search() }
  found
}

fn Rehearsal.forget_searches(edit self) {
  for edit seat in @seats { seat.is_searched = false }
  for _, edit group in @reserved { group.is_searched = false }
  @open.is_searched = false
}

// Makes the moves that lead to the last step, beginning at that end.
fn Rehearsal.shift_along(edit self, steps: [Step]) {
  var gap = steps.size - 1
  for at, step in reverse steps {
    if at == gap and step.from is some(from) {
      @seats[step.slot].occupant = @seats[steps[from].slot].occupant.take()
      gap = from
    }
  }
}
