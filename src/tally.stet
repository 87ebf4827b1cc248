// Keeps a seating's standing up to date as guests change places, by looking only at the few places
// that are in earshot of a change.
import random
import ./conversation { Hearing, Listening, can_hear }
import ./fairness { Standing, company_from }
import ./floor { Floor, Home }
import ./luncheon { Luncheon }
import ./room { Place }

// A set of the kinds of listener, with a bit for each mix of hearing and listening side.
type Ears = u32

fn ears_of(hearing: Hearing, listening: Listening) -> Ears {
  u32(1) << (Int(hearing) * Listening.all.size + Int(listening))
}

fn ears_that_hear(here: Place, there: Place) -> Ears {
  var ears: Ears = 0
  for hearing in Hearing.all {
    for listening in Listening.all {
      if can_hear(hearing, listening, here, there) { ears |= ears_of(hearing, listening) }
    }
  }

  ears
}

// Another place that allows a conversation with this one, and the ears that it takes at each end.
data Link { place: Size, ears_here: Ears, ears_there: Ears }

fn links_from(here: Place, places: [Place]) -> List<Link> {
  var links = List<Link>()
  for place, there in places {
    if not here.is_at_table_of(there) { continue }
    link = Link {
      place,
      ears_here: ears_that_hear(here, there),
      ears_there: ears_that_hear(there, here),
    }

    if link.ears_here != 0 and link.ears_there != 0 { links.push(link) }
  }

  links
}

// Who could talk with whom from which places. It stays the same wherever people sit.
pub type Acoustics {
  links: List<List<Link>>,  // for each place
  table_of: List<Size>,     // for each place
  table_count: Size,
  ears: List<Ears>,         // for each guest
  company: List<List<u8>>,  // for each two guests, what they add to each other's company
}

pub fn Acoustics.of(luncheon: Luncheon) -> Acoustics {
  places = luncheon.places()
  guests = luncheon.guests
  Acoustics {
    links: places.map(place => links_from(place, places)),
    table_of: places.map(place => place.table_index),
    table_count: luncheon.tables.size,
    ears: guests.map(guest => ears_of(guest.hearing, guest.listening)),
    company: guests.map(guest => {
      List.filled_by(guests.size, other => company_from(guest, guests[other], other))
    }),
  }
}

// Those who sit at one table. A conversation between friends counts twice.
data Party { heads: Int = 0, conversations: Int = 0 }

fn Party.alone(self) -> Int { Int(@heads == 1) }

fn Party.in_silence(self) -> Int {
  if @conversations == 0 { @heads } else { 0 }
}

pub type Tally {
  acoustics: read Acoustics,
  pub readonly homes: List<Home?>,  // for each guest
  guest_at: List<Size?>,
  pub readonly company: List<Int>,  // for each guest
  parties: List<Party>,             // for each table
  pub readonly standing: Standing = Standing {},
}

pub fn Tally.of(acoustics: Acoustics, take homes: List<Home?>, floor: Floor) -> Tally {
  from acoustics

  var tally = Tally {
    acoustics,
    homes,
    guest_at: List.filled(floor.guest_at.size, none),
    company: List.filled(floor.place_of.size, 0),
    parties: List.filled(acoustics.table_count, Party {}),
  }

  tally.standing.guests_with[0] = floor.place_of.size
  for guest, place in floor.place_of { tally.seat(guest, place) }
  tally
}

pub fn Tally.is_silent_at(self, place: Size) -> Bool {
  @parties[@acoustics.table_of[place]].in_silence() > 0
}

// Picks a place where this guest and whoever is at `near` would hear each other. It may miss one.
pub fn Tally.place_in_earshot(self, guest: Size, near: Size, edit rng: random.Rng) -> Size? {
  (ears, their_ears) = (@acoustics.ears[guest], @acoustics.ears[try @guest_at[near]])
  for _ in 0..4 {
    link = try rng.choice(@acoustics.links[near])
    if (link.ears_here & their_ears) != 0 and (link.ears_there & ears) != 0 { return link.place }
  }

  none
}

fn Tally.add_company(edit self, guest: Size, amount: Int) {
  @standing.guests_with[@company[guest]] -= 1
  @company[guest] += amount
  @standing.guests_with[@company[guest]] += 1
}

// Counts a guest's conversations at a place, or with a `sign` of -1 takes them away.
fn Tally.count(edit self, guest: Size, place: Size, sign: Int) {
  acoustics = @acoustics
  var total = 0
  for link in acoustics.links[place] {
    other = @guest_at[link.place] else continue
    if (link.ears_here & acoustics.ears[guest]) != 0
        and (link.ears_there & acoustics.ears[other]) != 0 {
      amount = sign * acoustics.company[guest][other]
      @add_company(other, amount)
      total += amount
    }
  }

  @add_company(guest, total)

  before = @parties[acoustics.table_of[place]]
  after = Party { heads: before.heads + sign, conversations: before.conversations + total }
  @parties[acoustics.table_of[place]] = after
  @standing.sitting_alone += after.alone() - before.alone()
  @standing.at_silent_tables += after.in_silence() - before.in_silence()
  if @homes[guest] is some(home) {
    if home.place != place { @standing.moved += sign }
    if home.table_index != acoustics.table_of[place] { @standing.changed_table += sign }
  }
}

fn Tally.seat(edit self, guest: Size, place: Size) {
  @guest_at[place] = guest
  @count(guest, place, 1)
}

fn Tally.unseat(edit self, place: Size) -> Size? {
  guest = try @guest_at[place].take()
  @count(guest, place, -1)
  guest
}

// Either place may be empty.
pub fn Tally.swap(edit self, a: Size, b: Size) {
  from_a = @unseat(a)
  from_b = @unseat(b)
  if from_a is some(guest) { @seat(guest, b) }
  if from_b is some(guest) { @seat(guest, a) }
}
