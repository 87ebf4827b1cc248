// Reads the list and any old plan, and logs the warnings if neither has a mistake.
import system
import ./entries { by_kind, read_entries }
import ./luncheon { Luncheon }
import ./read_guests { read_guests }
import ./read_old_plan { read_old_plan }
import ./read_promises { read_promises }
import ./read_room { read_tables }

pub type NothingToSeat {}

pub fn read_luncheon(input: [u8], saved_plan: [u8]? = none) -> Luncheon {
  entries = by_kind(read_entries(input))
  room = read_tables(entries)
  list = read_guests(entries)
  if list.guests.is_empty() { fail NothingToSeat {} }

  var luncheon = Luncheon(room.tables, list.guests)
  read_promises(entries, room.names, edit luncheon)
  if saved_plan is some(saved) { luncheon.old_plan = read_old_plan(saved, luncheon) }
  for warning in list.warnings {
    Log.line("luncheon: warning: {system.unquoted_line(warning.describe())}")
  }

  luncheon
}
