// Who can hear whom, and who can talk with whom.
import ./room { Direction, Place }
import ./spelling

// `reach` is how many steps away a guest can follow a speaker, in a quiet spot.
pub table Hearing | reach: Int {
  good            | 3
  fair            | 2
  poor            | 1
}

// The side that a guest listens on. With `left_only`, the guest hears nothing from the right.
pub type Listening = either | left | right | left_only | right_only

const weak_side_loss = 2

// Two guests speak the same language if the keys are equal, however each of them wrote it.
pub type Language { pub readonly key: Text, pub readonly as_written: Text }

pub fn Language.new(as_written: Str) -> Language {
  Language { key: spelling.key_of(as_written), as_written }
}

// `friends` and `partner` are positions in the list of guests.
pub data Guest {
  name: Text,
  languages: List<Language>,
  hearing: Hearing = :good,
  listening: Listening = :either,
  uses_wheelchair: Bool = false,
  friends: List<Size> = [],
  partner: Size? = none,  // who they have asked to sit beside
}

// Returns the steps of reach that a listener loses in a direction, or none if they're deaf there.
table side_loss(listening: Listening, speaker: Direction) -> Int? {
  :left       | :right => weak_side_loss
  :right      | :left  => weak_side_loss
  :left_only  | :right => none
  :right_only | :left  => none
  _           | _      => 0
}

// Whether someone with these ears, sitting `here`, can hear a speaker who sits `there`.
pub fn can_hear(hearing: Hearing, listening: Listening, here: Place, there: Place) -> Bool {
  // The rule in README.md's words.
  claim result
    == (here.is_at_table_of(there) and here.number != there.number and {
      side = here.direction_to(there)
      is_deaf = (listening, side) is (:left_only, :right) | (:right_only, :left)
      is_weak = (listening, side) is (:left, :right) | (:right, :left)
      reach = match hearing {
        :good => 3
        :fair => 2
        :poor => 1
      }

      not is_deaf and here.steps_to(there) <= reach - here.noise - if is_weak { 2 } else { 0 }
    })

  if not here.is_at_table_of(there) or here.is_same_as(there) { return false }
  loss = side_loss(listening, here.direction_to(there)) else return false
  here.steps_to(there) + here.noise + loss <= hearing.reach
}

pub fn Guest.hears(self, here: Place, there: Place) -> Bool {
  can_hear(@hearing, @listening, here, there)
}

pub fn Guest.shares_language_with(self, other: Guest) -> Bool {
  @languages.any(own => other.languages.any(theirs => theirs.key == own.key))
}

pub fn can_talk(a: Guest, a_place: Place, b: Guest, b_place: Place) -> Bool {
  claim result
    == ((any one in a.languages {
      any other in b.languages { one.key == other.key }
    })
      and can_hear(a.hearing, a.listening, a_place, b_place)
      and can_hear(b.hearing, b.listening, b_place, a_place))

  // Nobody is counted on to talk with themselves, with another table or into a deaf ear.
  claim if result {
    a_place.table_index == b_place.table_index and a_place.number != b_place.number
  }

  claim if result and b.listening == :left_only { b_place.direction_to(a_place) != :right }
  claim if result and b.listening == :right_only { b_place.direction_to(a_place) != :left }

  a.hears(a_place, b_place) and b.hears(b_place, a_place) and a.shares_language_with(b)
}

pub proof fn talking_goes_both_ways(a: Guest, a_place: Place, b: Guest, b_place: Place) {
  claim can_talk(a, a_place, b, b_place) == can_talk(b, b_place, a, a_place)
}

pub proof fn noise_never_helps(guest: Guest, here: Place, there: Place, noise: Size) {
  require noise >= here.noise

  claim if guest.hears(Place { ..here, noise }, there) { guest.hears(here, there) }
}
