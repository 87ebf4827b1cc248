// Writes lists and door lists for the tests, as the committee would.
import random
import ./conversation { Guest }
import ./luncheon { Luncheon }
import ./room { Table }

// There's only one way to seat these two.
pub const pair = """
  table: Rose
    shape: round
    places: 2
    wheelchair spaces: 2
  guest: Fay
    languages: English
    wheelchair: yes
  guest: Émile
    languages: French, English

  """

pub fn round_table(name: Str, size: Int, spaces: Str = "") -> Text {
  "table: {name}\nshape: round\nplaces: {size}\nwheelchair spaces: {spaces}\n"
}

pub fn guest(name: Str, details: Str = "", languages: Str = "English") -> Text {
  "guest: {name}\nlanguages: {languages}\n{details}\n"
}

pub fn door_list(lines: [Text]) -> Text { "Who sits where\n==============\n{lines.join("\n")}\n" }

fn table_entries(written: Table) -> Text {
  spaces = written.places.filter(place => place.fits_wheelchair).map(place => "{place.number}")
  var text = """
    table: {written.name}
      shape: {written.shape.name}
      places: {written.places.size}
      wheelchair spaces: {spaces.join(", ")}

    """
  for place in written.places.filter(listed => listed.noise > 0) {
    level = ["mild", "loud"][place.noise - 1]
    text.add("noise: Fan\nlevel: {level}\nnear: {written.name} place {place.number}\n")
  }

  text
}

// Of two friends or partners, the first may name the other, or the second may, or both.
fn names_the_other(one: Int, other: Int, seed: Int) -> Bool {
  var rng = random.stream(seed, one + other)
  rng.below(3) != Int(one < other)
}

fn guest_entry(guests: [Guest], at: Size, seed: Int) -> Text {
  listed = guests[at]
  friends = listed.friends.filter(friend => names_the_other(at, friend, seed))
  var text = """
    guest: {listed.name}
      languages: {listed.languages.map(language => language.as_written).join(", ")}
      hearing: {listed.hearing.name}
      listens: {listed.listening.name.replace("_", " ")}
      wheelchair: {if listed.uses_wheelchair { "yes" } else { "no" }}
      friends: {friends.map(friend => guests[friend].name).join(", ")}

    """
  if listed.partner is some(partner) and names_the_other(at, partner, seed) {
    text.add("sits with: {guests[partner].name}\n")
  }

  text
}

pub fn written_out(luncheon: Luncheon, seed: Int) -> Text {
  var list = luncheon.tables.map(table_entries).join("")
  for at in 0..luncheon.guests.size {
    list.add(guest_entry(luncheon.guests, at, seed))
    if luncheon.promised[at] is some(place) {
      list.add("sits at: {luncheon.tables[place.table_index].name} place {place.number}\n")
    }
  }

  list
}
