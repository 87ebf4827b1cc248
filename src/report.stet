// Writes out a plan for the committee.
import unicode
import ./plan { Plan }

fn name_of(plan: Plan, guest: Size) -> Str { plan.luncheon.guests[guest].name }

fn seat_of(plan: Plan, guest: Size) -> Text {
  place = plan.places[guest]
  "{plan.luncheon.tables[place.table_index].name}, place {place.number}"
}

// Accents are split from their letters, so that Émile is filed under E.
fn by_name(plan: Plan, guests: [Size]) -> List<Size> {
  guests.sorted_by(guest => unicode.nfd(unicode.name_key(name_of(plan, guest))))
}

fn heading(title: Str) -> Text { "{title}\n{"=".repeat(unicode.display_width(title))}\n" }

// The list for whoever greets the guests at the door.
fn door_list(plan: Plan) -> Text {
  everyone = by_name(plan, List.filled_by(plan.places.size, guest => guest))
  rows: List<List<Text>> = everyone.map(guest => [Text(name_of(plan, guest)), seat_of(plan, guest)])
  heading("Who sits where") + unicode.format_table(rows, [:left, :left])
}

fn left_out_list(plan: Plan) -> Text {
  left_out = by_name(plan, plan.left_out())
  var text = heading("Left out")
  if left_out.is_empty() { text.add("Nobody. Every guest has someone to talk with.\n") }
  for guest in left_out {
    text.add("{name_of(plan, guest)} ({seat_of(plan, guest)})\n")
  }

  text
}

pub fn report(plan: Plan) -> Text { [door_list(plan), left_out_list(plan)].join("\n") }
