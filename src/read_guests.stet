// Reads the guests, with their languages, friends and partners.
import ./conversation { Guest, Hearing, Language, Listening }
import ./entries { EntriesByKind, Entry, Line, Mistake }
import ./luncheon { friends_go_both_ways, partners_go_both_ways }
import ./names { Names, refuse_strays_in_languages }
import ./spelling

// A warning is about a mistake that doesn't stop the seating. They're in the order of the list.
pub data GuestList { guests: List<Guest>, warnings: List<Mistake> }

pub spec fn GuestList.goes_both_ways(self) -> Bool {
  friends_go_both_ways(@guests) and partners_go_both_ways(@guests)
}

spec fn GuestList.keeps_couples_of(self, earlier: GuestList) -> Bool {
  @guests.size == earlier.guests.size and every at, guest in earlier.guests {
    guest.partner is none or @guests[at].partner == guest.partner
  }
}

// A language that's on the line twice keeps its first spelling.
fn read_languages(line: Line) -> List<Language> {
  refuse_strays_in_languages(line)
  var by_key = Map<Text, Language>()
  for item in line.items() {
    language = Language(item)
    _ = by_key.get_or_insert(language.key, language)
  }

  if by_key.is_empty() { fail line.mistake("expected at least one language") }
  by_key.values()
}

fn read_guest(entry: Entry) -> Guest {
  claim if succeeds { result.friends.is_empty() and result.partner is none }

  languages = read_languages(entry.required("languages"))
  var guest = Guest { name: entry.printed_name, languages }
  if entry.detail("hearing") is some(line) {
    guest.hearing = line.choice(Hearing.all, choice => choice.name)
  }

  if entry.detail("listens") is some(line) {
    guest.listening = line.choice(Listening.all, choice => choice.name.replace("_", " "))
  }

  if entry.detail("wheelchair") is some(line) {
    guest.uses_wheelchair = line.choice([true, false], choice => if choice { "yes" } else { "no" })
  }

  guest
}

// It's enough for one of two friends to name the other. A friend who isn't listed only gets a
// warning, since the same list is used each month and not everyone comes.
fn GuestList.add_friends(edit self, guest: Size, line: Line, names: Names) {
  proved require @goes_both_ways()

  claim if succeeds { @goes_both_ways() }
  claim if succeeds { @keeps_couples_of(old self) }

  for name in line.items() {
    friend = names.find(name) else {
      @warnings.push(line.mistake("the friend \"{name}\" isn't on the guest list"))
      continue
    }

    if friend == guest { fail line.mistake("{name} can't be their own friend") }
    _ = @guests[guest].friends.push_unique(friend)
    _ = @guests[friend].friends.push_unique(guest)
  }
}

// It's enough for one of a couple to ask.
fn GuestList.add_couple(edit self, guest: Size, line: Line, names: Names) {
  proved require @goes_both_ways()

  claim if succeeds { @goes_both_ways() }
  claim if succeeds { @keeps_couples_of(old self) }
  claim if succeeds {
    names.find(line.value) is some(named) and @guests[guest].partner == named
  }

  partner = names.find(line.value)
    else fail line.mistake("expected the name of one guest, but \"{line.value}\" isn't on the list")

  if partner == guest { fail line.mistake("{line.value} can't sit with themselves") }
  for (one, other) in [(guest, partner), (partner, guest)] {
    if @guests[one].partner is some(earlier) and earlier != other {
      fail line.mistake("{@guests[one].name} already sits with {@guests[earlier].name}")
    }

    @guests[one].partner = other
  }
}

// A language that only one guest lists may be a misspelling. `entries` has each guest's entry.
fn language_warnings(guests: [Guest], entries: [Entry]) -> List<Mistake> {
  var speaker_counts = Map<Text, Int>(), warnings = List<Mistake>()
  for guest in guests {
    for language in guest.languages { speaker_counts.increment(language.key) }
  }

  for at, guest in guests {
    line = entries[at].required("languages")
    for language in guest.languages {
      if speaker_counts.get(language.key) == 1 {
        warnings.push(
          line.mistake("only {guest.name} lists the language \"{language.as_written}\"")
        )
      }
    }
  }

  warnings
}

pub fn read_guests(entries: EntriesByKind) -> GuestList {
  claim if succeeds { result.goes_both_ways() }

  // No guest is lost, and nor is anyone's request to sit together.
  claim if succeeds {
    listed = entries.guests
    result.guests.size == listed.size and every at, entry in listed {
      if entry.detail("sits with") is some(line) {
        result.guests[at].partner is some(partner)
          and spelling.key_of(listed[partner].name()) == spelling.key_of(line.value)
      }
    }
  }

  names = Names.of_entries(entries.guests)
  var list = GuestList { guests: [], warnings: [] }
  for entry in entries.guests { list.guests.push(read_guest(entry)) }
  for guest, entry in entries.guests {
    // Each request so far has been recorded.
    invariant list.guests.size == entries.guests.size and every done in 0..guest {
      if entries.guests[done].detail("sits with") is some(asked) {
        names.find(asked.value) is some(named) and list.guests[done].partner == named
      }
    }

    if entry.detail("friends") is some(line) { list.add_friends(guest, line, names) }
    if entry.detail("sits with") is some(line) { list.add_couple(guest, line, names) }
  }

  list.warnings += language_warnings(list.guests, entries.guests)
  list.warnings.sort_by(warning => warning.line_number)
  list
}
