// The tables, and how the places at a table lie to each other.
//
// Places are numbered from 1, clockwise as seen from above, and everyone faces the table. A long
// table has half of its places on each side, and none at its ends:
//
//        1          6 | | 1
//     4 ( ) 2       5 | | 2
//        3          4 | | 3
part proofs/room

// This is far more than any real table. It stops a slip of the keys from using up all memory.
pub const max_table_size = 1000

pub type TableSize = Int where 1 <= it <= max_table_size
pub type Shape = round | long
pub type Direction = left | right | ahead

// A chair, or a wheelchair space. It holds all that the rules need to know about its table.
pub data Place {
  table_index: Size,
  shape: Shape,
  table_size: TableSize,
  number: TableSize,
  fits_wheelchair: Bool = false,
  noise: Size = 0,  // how many steps the noise here takes off a listener's reach
} where number <= table_size

pub data Table { name: Text, shape: Shape, places: List<Place> }

// Returns a quiet table with no wheelchair spaces.
pub fn Table.new(name: Str, index: Size, shape: Shape, size: TableSize) -> Table {
  places = List.filled_by(size, at => {
    Place { table_index: index, shape, table_size: size, number: at + 1 }
  })

  Table { name, shape, places }
}

// A long table with an odd number of places has the extra one on its first side.
pub fn first_side_size(table_size: TableSize) -> Int { (table_size + 1) / 2 }

fn Place.is_on_first_side(self) -> Bool { @number <= first_side_size(@table_size) }

// At a long table, two places in the same row face each other.
fn Place.row(self) -> Int {
  if @is_on_first_side() { @number } else { 2 * first_side_size(@table_size) + 1 - @number }
}

fn Place.clockwise_steps_to(self, other: Place) -> Int {
  if other.number >= @number {
    other.number - @number
  } else {
    other.number - @number + @table_size
  }
}

pub fn Place.is_at_table_of(self, other: Place) -> Bool {
  @table_index == other.table_index and @shape == other.shape and @table_size == other.table_size
}

pub fn Place.is_same_as(self, other: Place) -> Bool {
  @table_index == other.table_index and @number == other.number
}

// Returns how far away another place at this table is. The next chair is one step away, and so is
// the one straight across a long table.
pub fn Place.steps_to(self, other: Place) -> Int {
  require @is_at_table_of(other)

  match @shape {
    :round => min(@clockwise_steps_to(other), other.clockwise_steps_to(self))
    :long => (@row() - other.row()).abs() + Int(@is_on_first_side() != other.is_on_first_side())
  }
}

// Returns where another place at this table is, for someone who sits here.
pub fn Place.direction_to(self, other: Place) -> Direction {
  require @is_at_table_of(other)

  leftward = match @shape {
    :round => other.clockwise_steps_to(self) - @clockwise_steps_to(other)
    :long => if @is_on_first_side() { other.row() - @row() } else { @row() - other.row() }
  }

  if leftward > 0 { :left } else if leftward < 0 { :right } else { :ahead }
}

// Whether a couple in these places sit together: side by side, or at a table for two.
pub fn Place.is_beside(self, other: Place) -> Bool {
  @is_at_table_of(other)
    and @steps_to(other) == 1
    and (@direction_to(other) != :ahead or @table_size == 2)
}
