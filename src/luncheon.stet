// All that the committee has listed.
import ./conversation { Guest }
import ./old_plan { OldPlan, OldSeat }
import ./room { Place, Table }

// The places are numbered from 1, and each agrees with its table's position, shape and size.
pub spec fn is_laid_out(its_table: Table, index: Int) -> Bool {
  its_table.places.size > 0 and every at, place in its_table.places {
    place.table_index == index
      and place.shape == its_table.shape
      and place.table_size == its_table.places.size
      and place.number == at + 1
  }
}

pub spec fn places_match_tables(tables: [Table]) -> Bool {
  every index, its_table in tables { is_laid_out(its_table, index) }
}

// Each friend is another guest on the list, who has this one as a friend too.
pub spec fn friends_go_both_ways(guests: [Guest]) -> Bool {
  every at, guest in guests {
    every friend in guest.friends {
      friend < guests.size and friend != at and guests[friend].friends.has(at)
    }
  }
}

pub spec fn partners_go_both_ways(guests: [Guest]) -> Bool {
  every at, guest in guests {
    if guest.partner is some(partner) {
      partner < guests.size and partner != at and guests[partner].partner == at
    }
  }
}

pub type Luncheon {
  pub readonly tables: List<Table>,
  pub readonly guests: List<Guest>,
  pub readonly promised: List<Place?>,  // for each guest
  pub old_plan: OldPlan? = none,        // the plan to keep
}
  claim places_match_tables(@tables)
  claim friends_go_both_ways(@guests)
  claim partners_go_both_ways(@guests)
  claim @promised.size == @guests.size

pub fn Luncheon.new(take tables: List<Table>, take guests: List<Guest>) -> Luncheon {
  proved require places_match_tables(tables)
  proved require friends_go_both_ways(guests) and partners_go_both_ways(guests)

  promised = List.filled<Place?>(guests.size, none)
  Luncheon { tables, guests, promised }
}

pub type BadPromise = not_in_room | promised_to(guest: Size) | no_room_for_wheelchair

// Promises a place to a guest who has no promise yet.
pub fn Luncheon.promise(edit self, guest: Size, place: Place) {
  require guest < @guests.size, @promised[guest] is none

  claim succeeds
    == ((old self).has_place(place)
      and not (old @promised).has(place)
      and (place.fits_wheelchair or not @guests[guest].uses_wheelchair))

  claim @tables == old @tables and @guests == old @guests and @old_plan == old @old_plan
  claim every at, promise in @promised {
    promise == if succeeds and at == guest { place } else { (old @promised)[at] }
  }

  if not @has_place(place) { fail BadPromise.not_in_room }
  if @promised.find(place) is some(other) { fail BadPromise.promised_to(other) }
  if @guests[guest].uses_wheelchair and not place.fits_wheelchair {
    fail BadPromise.no_room_for_wheelchair
  }

  @promised[guest] = place
}

// Whether the promises and this guest's wheelchair allow them to sit at a place.
pub fn Luncheon.may_seat(self, guest: Size, place: Place) -> Bool {
  require guest < @guests.size

  if @promised[guest] is some(promised) { return place == promised }
  not @promised.has(place) and (place.fits_wheelchair or not @guests[guest].uses_wheelchair)
}

// Whether this is a wheelchair space that hasn't been promised.
pub fn Luncheon.is_open_space(self, place: Place) -> Bool {
  place.fits_wheelchair and not @promised.has(place)
}

// Returns none for a new guest, and for everyone if no plan is being kept.
pub fn Luncheon.old_seat(self, guest: Int) -> read OldSeat? {
  some(old_plan) = @old_plan else return none
  some(some(seat)) = old_plan.seats.get(guest) else return none
  seat
}

// Whether any other guest shares a language with this one.
pub fn Luncheon.has_speaker_for(self, guest: Size) -> Bool {
  any at, other in @guests { at != guest and other.shares_language_with(@guests[guest]) }
}

// Returns every place in the room, table by table.
pub fn Luncheon.places(self) -> List<Place> { @tables.flat_map(each_table => each_table.places) }

pub fn Luncheon.has_place(self, place: Place) -> Bool {
  claim result == any listed in @tables { listed.places.has(place) }

  @tables.get(place.table_index) is some(its_table) and its_table.places.has(place)
}

// The rules compare places by what they hold, and that agrees with where they are in the room.
pub proof fn places_are_told_apart(luncheon: Luncheon, one_table: Size, other_table: Size) {
  require one_table < luncheon.tables.size, other_table < luncheon.tables.size

  claim every one_at, one in luncheon.tables[one_table].places {
    every other_at, other in luncheon.tables[other_table].places {
      one.is_at_table_of(other) == (one_table == other_table)
        and one.is_same_as(other) == (one_table == other_table and one_at == other_at)
    }
  }
}
