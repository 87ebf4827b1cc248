// Reads the places that guests have been promised.
import ./entries { EntriesByKind }
import ./luncheon { Luncheon }
import ./names { Names }
import ./read_room { read_place }

// `luncheon` has the tables and guests of these entries, and no promises yet.
pub fn read_promises(entries: EntriesByKind, table_names: Names, edit luncheon: Luncheon) {
  // No promise is lost.
  claim if succeeds {
    every at, entry in entries.guests {
      entry.detail("sits at") is none or luncheon.promised.get(at) is some(some(_))
    }
  }

  for guest, entry in entries.guests {
    line = entry.detail("sits at") else continue
    place = read_place(line, luncheon.tables, table_names)
    luncheon.promise(guest, place) catch problem {
      fail line.mistake(match problem {
        :not_in_room => panic("the place was found in the room")
        :promised_to(other) => "{line.value} is already promised to {luncheon.guests[other].name}"
        :no_room_for_wheelchair => "{line.value} has no room for {entry.name()}'s wheelchair"
      })
    }
  }
}
