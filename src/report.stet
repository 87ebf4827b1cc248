// Writes out a plan for the committee.
import text_search
import unicode
import ./changes { Change, changes_in }
import ./diagram { draw_table }
import ./old_plan { OldPlan, OldSeat, changes_title, door_list_title, left_out_title }
import ./plan { Plan }
import ./room { Place, Table }
import ./spelling

const key = "[W] wheelchair: take the chair away   ~ noisy   ~~ noisier   * friend\n"

fn everyone(plan: Plan) -> List<Size> { List.filled_by(plan.places.size, guest => guest) }

fn name_of(plan: Plan, guest: Size) -> Str { plan.luncheon.guests[guest].name }

fn seat_of(plan: Plan, guest: Size) -> Text {
  place = plan.places[guest]
  "{plan.luncheon.tables[place.table_index].name}, place {place.number}"
}

// Accents don't count, so Émile comes before Eva, and Łucja is filed under L.
fn filing_key(name: Str) -> Text { text_search.fold(spelling.visible(name)) }

fn by_name(plan: Plan, guests: [Size]) -> List<Size> {
  guests.sorted_by(guest => filing_key(name_of(plan, guest)))
}

fn heading(title: Str) -> Text { "{title}\n{"=".repeat(unicode.display_width(title))}\n" }

fn label(plan: Plan, place: Place) -> Text {
  var text = Text("(empty)")
  if plan.guest_at(place) is some(guest) {
    text = name_of(plan, guest)
    if plan.luncheon.guests[guest].uses_wheelchair { text.add(" [W]") }
  }

  if place.noise > 0 { text.add(" " + "~".repeat(place.noise)) }
  text
}

fn company_of(plan: Plan, guest: Size) -> Text {
  companions = plan.companions(guest).sorted_by(other => plan.places[other].number)
  if companions.is_empty() { return "nobody" }
  friends = plan.luncheon.guests[guest].friends
  companions
    .map(other => name_of(plan, other) + if friends.has(other) { "*" } else { "" })
    .join(", ")
}

fn table_section(plan: Plan, shown: Table) -> Text {
  var rows: List<List<Text>> = [["Place", "Guest", "Can talk with"]]
  for place in shown.places {
    guest = plan.guest_at(place) else continue
    rows.push(["{place.number}", name_of(plan, guest), company_of(plan, guest)])
  }

  title = heading("{shown.name} ({shown.shape.name} table for {shown.places.size})")
  if rows.size == 1 { return title + "Nobody sits here.\n" }
  drawing = draw_table(shown.shape, shown.places.map(place => label(plan, place)))
  "{title}{drawing}\n{unicode.format_table(rows, [:right, :left, :left])}"
}

// The list for whoever greets the guests at the door.
fn door_list(plan: Plan) -> Text {
  guests = by_name(plan, everyone(plan))
  rows: List<List<Text>> = guests.map(guest => [Text(name_of(plan, guest)), seat_of(plan, guest)])
  heading(door_list_title) + unicode.format_table(rows, [:left, :left])
}

// Says what stands in the way, so that the committee can do something about it.
fn why_left_out(plan: Plan, at: Size) -> Text {
  guests = plan.luncheon.guests
  guest = guests[at]
  place = plan.places[at]
  languages = guest.languages.map(language => language.as_written).join(" or ")

  speakers =
    everyone(plan).filter(other => other != at and guest.shares_language_with(guests[other]))
  if speakers.is_empty() { return "no other guest speaks {languages}" }

  at_table = speakers.filter(other => place.is_at_table_of(plan.places[other]))
  if at_table.is_empty() { return "nobody else at this table speaks {languages}" }

  heard = at_table.filter(other => guest.hears(place, plan.places[other]))
  if heard.is_empty() {
    noisy = if place.noise > 0 { "noisy " } else { "" }
    return "from this {noisy}place, can't hear anyone who speaks {languages}"
  }

  "can hear {heard.map(other => name_of(plan, other)).join(" and ")}, but can't be heard in return"
}

fn left_out_list(plan: Plan) -> Text {
  left_out = by_name(plan, plan.left_out())
  var text = heading(left_out_title)
  if left_out.is_empty() { text.add("Nobody. Every guest has someone to talk with.\n") }
  for guest in left_out {
    text.add("{name_of(plan, guest)} ({seat_of(plan, guest)}): {why_left_out(plan, guest)}.\n")
  }

  text
}

pub fn names_of_moved(plan: Plan) -> List<Text> {
  moved = everyone(plan).filter(guest => plan.has_moved(guest))
  by_name(plan, moved).map(guest => Text(name_of(plan, guest)))
}

fn old_seat_text(seat: OldSeat) -> Text { "{seat.table_name}, place {seat.number}" }

// Returns the guest's name, and what has changed for them.
fn describe(plan: Plan, change: Change) -> (Text, Text) {
  match change {
    :moves(guest, was) => {
      (name_of(plan, guest), "moves from {old_seat_text(was)} to {seat_of(plan, guest)}")
    }
    :new(guest) => (name_of(plan, guest), "new, at {seat_of(plan, guest)}")
    :not_coming(absentee) => (absentee.name, "not coming, was at {old_seat_text(absentee.seat)}")
  }
}

fn change_list(plan: Plan, old_plan: OldPlan) -> Text {
  changes = changes_in(plan, old_plan.not_coming).map(change => describe(plan, change))
  var text = heading(changes_title)
  if changes.is_empty() { text.add("None.\n") }
  for (name, news) in changes.sorted_by(((name, _)) => filing_key(name)) {
    text.add("{name}: {news}\n")
  }

  text
}

pub fn report(plan: Plan) -> Text {
  var sections: List<Text> = [key]
  for shown in plan.luncheon.tables { sections.push(table_section(plan, shown)) }
  sections.push(door_list(plan))
  sections.push(left_out_list(plan))
  if plan.luncheon.old_plan is some(old_plan) { sections.push(change_list(plan, old_plan)) }
  sections.join("\n")
}
