// Takes one step of a search: a few swaps, after which the seating still keeps the rules. A step
// isn't a move. That word is kept for a guest who ends up away from their place in the old plan.
//
// A plain swap would often split a couple or strand a wheelchair, and in a full room nearly always.
// So a step goes on to mend what it broke: a partner follows, whoever that displaces is followed in
// turn, and so on. If that doesn't settle soon, it's undone.
import random
import ./floor { Floor }
import ./luncheon { Luncheon }

const max_mending_swaps = 10

// The most neighbors that are swapped as a group.
const max_group = 12

// The places of one table.
pub data Span { start: Size, size: Size }

fn Span.around(self, place: Size, offset: Int) -> Size {
  @start + (place - @start + offset).floor_mod(@size)
}

pub fn Span.any_place(self, edit rng: random.Rng) -> Size { @start + rng.below(@size) }

pub type Swapper {
  luncheon: read Luncheon,
  pub readonly table_of: List<Span>,  // for each place
  beside: List<List<Size>>,           // for each place
  fits_wheelchair: List<Bool>,        // for each place
  wheelchair_spaces: List<Size>,
  promised: List<Size?>,            // for each guest
  speakers: Map<Text, List<Size>>,  // for each language's key
  pub readonly floor: Floor,
  pub readonly swaps: List<(Size, Size)> = [],  // the latest step
}

pub fn Swapper.new(luncheon: Luncheon, take floor: Floor) -> Swapper {
  var table_of = List<Span>(), beside = List<List<Size>>(), wheelchair_spaces = List<Size>()
  for each_table in luncheon.tables {
    span = Span { start: table_of.size, size: each_table.places.size }
    for at, place in each_table.places {
      var neighbors = List<Size>()
      for other_at, other in each_table.places {
        if place.is_beside(other) { neighbors.push(span.start + other_at) }
      }

      table_of.push(span)
      beside.push(neighbors)
      if place.fits_wheelchair { wheelchair_spaces.push(span.start + at) }
    }
  }

  var speakers = Map<Text, List<Size>>()
  for at, guest in luncheon.guests {
    for language in guest.languages { speakers.get_or_insert(language.key, []).push(at) }
  }

  places = luncheon.places()
  fits_wheelchair = places.map(place => place.fits_wheelchair)
  promised: List<Size?> = luncheon.promised.map(promise => places.find(try promise))
  Swapper {
    luncheon,
    table_of,
    beside,
    fits_wheelchair,
    wheelchair_spaces,
    promised,
    speakers,
    floor,
  }
}

fn Swapper.swap(edit self, a: Size, b: Size) {
  @floor.swap(a, b)
  @swaps.push((a, b))
}

// Takes back the latest step.
pub fn Swapper.undo(edit self) {
  while @swaps.pop() is some((a, b)) { @floor.swap(a, b) }
}

// Picks someone who speaks one of this guest's languages. It may be the guest.
pub fn Swapper.any_speaker(self, guest: Size, edit rng: random.Rng) -> Size? {
  languages = @luncheon.guests[guest].languages
  if languages.is_empty() { return none }
  language = languages[rng.below(languages.size)]
  rng.choice(@speakers.get(language.key) else panic("every guest's languages were listed"))
}

// Picks the guest, a friend of theirs or someone who speaks their language.
fn Swapper.someone_to_join(self, guest: Size, edit rng: random.Rng) -> Size? {
  match rng.below(3) {
    0 => guest
    1 => rng.choice(@luncheon.guests[guest].friends)
    else => @any_speaker(guest, edit rng)
  }
}

// In a large room, few places would help a guest, so most steps go to a table that's likely to.
fn Swapper.destination(self, guest: Size, edit rng: random.Rng) -> Size {
  if rng.below(4) == 0 { return rng.below(@table_of.size) }
  near = @someone_to_join(guest, edit rng) else return rng.below(@table_of.size)
  @table_of[@floor.place_of[near]].any_place(edit rng)
}

// Swaps one guest, or a row of neighbors who may do well only together.
fn Swapper.swap_at_random(edit self, guest: Size, edit rng: random.Rng) {
  var from = @floor.place_of[guest]
  to = @destination(guest, edit rng)

  // A guest can't leave a promised place, so it's someone else at their table who goes.
  if @promised[guest] is not none { from = @table_of[from].any_place(edit rng) }
  (here, there) = (@table_of[from], @table_of[to])
  group = if rng.below(6) > 0 {
    1
  } else {
    1 + rng.below(min(min(here.size, there.size), max_group))
  }

  direction = if rng.below(2) == 0 { 1 } else { -1 }
  for offset in 0..group {
    @swap(here.around(from, offset), there.around(to, offset * direction))
  }
}

// If the guest at this place breaks a rule, makes one swap toward keeping it. Returns false if
// there's no such swap.
fn Swapper.mend(edit self, place: Size, edit rng: random.Rng) -> Bool {
  at = @floor.guest_at[place] else return true
  guest = @luncheon.guests[at]
  if @promised[at] is some(promised) and place != promised {
    @swap(place, promised)
  } else if guest.uses_wheelchair and not @fits_wheelchair[place] {
    @swap(place, rng.choice(@wheelchair_spaces) else return false)
  } else if guest.partner is some(partner) and not @beside[place].has(@floor.place_of[partner]) {
    @swap(@floor.place_of[partner], rng.choice(@beside[place]) else return false)
  }

  true
}

// Mends what the latest swaps broke, or else undoes them and returns false.
fn Swapper.settle(edit self, edit rng: random.Rng) -> Bool {
  // Only a swap can break a rule, so once both ends of every swap are in order, everything is.
  limit = @swaps.size + max_mending_swaps
  var checked = 0
  while checked < @swaps.size {
    (a, b) = @swaps[checked]
    if @swaps.size > limit or not @mend(b, edit rng) or not @mend(a, edit rng) {
      @undo()
      return false
    }

    checked += 1
  }

  true
}

// Takes a step with this guest. Returns false, with the seating unchanged, if it came to nothing.
pub fn Swapper.try_random_swap(edit self, guest: Size, edit rng: random.Rng) -> Bool {
  @swaps.clear()
  @swap_at_random(guest, edit rng)
  @settle(edit rng)
}

// Like `try_random_swap`, but begins by swapping these two places.
pub fn Swapper.try_swap(edit self, from: Size, to: Size, edit rng: random.Rng) -> Bool {
  @swaps.clear()
  @swap(from, to)
  @settle(edit rng)
}

// Like `try_swap`, but some neighbors on one side come along, who may do well only together.
pub fn Swapper.try_swap_rows(edit self, from: Size, to: Size, edit rng: random.Rng) -> Bool {
  @swaps.clear()
  (here, there) = (@table_of[from], @table_of[to])
  most = min(min(here.size, there.size), max_group)
  group = min(most, 2 + rng.below(1 + rng.below(most)))
  (from_side, to_side) = (2 * rng.below(2) - 1, 2 * rng.below(2) - 1)
  for offset in 0..group {
    @swap(here.around(from, offset * from_side), there.around(to, offset * to_side))
  }

  @settle(edit rng)
}

// Changes to another seating, in one step.
pub fn Swapper.change_to(edit self, other: Floor) {
  @swaps.clear()
  for guest, place in other.place_of {
    if @floor.place_of[guest] != place { @swap(@floor.place_of[guest], place) }
  }
}
