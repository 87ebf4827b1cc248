// All that the committee has listed.
import ./conversation { Guest }
import ./room { Place, Table }

pub data Luncheon { tables: List<Table>, guests: List<Guest> }

// Returns every place in the room, table by table.
pub fn Luncheon.places(self) -> List<Place> { @tables.flat_map(each_table => each_table.places) }

pub fn Luncheon.has_place(self, place: Place) -> Bool {
  @tables.get(place.table_index) is some(its_table) and its_table.places.has(place)
}
