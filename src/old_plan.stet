// The plan that's being kept, as it bears on today's guests and tables.
import ./room { Place }

// The heading of the one part of a printed plan that's read back.
pub const door_list_title = "Who sits where"

// The headings of the parts that may come after it.
pub const left_out_title = "Left out"
pub const changes_title = "Changes"

// Where a guest sat in the old plan. This is the one record of it, and `Luncheon.old_seat` finds
// it. Only the search uses another form, `floor.Home`, which is worked out from this one.
//
// The place may be gone. If the whole table is, it has no index, and is spelled as in the old plan.
pub data OldSeat { table_name: Text, table_index: Size?, number: Int }

pub fn OldSeat.is_at_table_of(self, place: Place) -> Bool { @table_index == place.table_index }

pub fn OldSeat.is_same_as(self, place: Place) -> Bool {
  @is_at_table_of(place) and @number == place.number
}

pub data Absentee { name: Text, seat: OldSeat }

pub data OldPlan {
  seats: List<OldSeat?>,  // for each of today's guests, or none if they're new
  not_coming: List<Absentee> = [],
}
