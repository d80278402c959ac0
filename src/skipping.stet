// Sets aside the readings that the user named, before anything is worked out from a campaign.
import ./campaign { Campaign, Reading }
import ./problem { Problem }

// Both keep the file's order. `used` holds nothing that a skipped reading measured.
pub data Selection { used: Campaign, skipped: List<Reading> }

// Each list is one use of an option, such as "B17, line 40".
pub fn names_in(lists: [Text]) -> List<Text> {
  lists.flat_map(list => list.split(',').map(name => "{name.trim()}"))
}

pub fn select(measured: Campaign, names: [Text]) -> Selection {
  check_names(measured.readings, names)
  named = Set.of(names)
  used = measured.readings.filter(reading => not is_in(named, reading))
  if used.is_empty() { fail Problem { message: "can't skip every reading" } }
  Selection {
    used: Campaign.of(used, measured.separator),
    skipped: measured.readings.filter(reading => is_in(named, reading)),
  }
}

fn is_in(names: Set<Text>, reading: Reading) -> Bool {
  names.has(reading.id) or names.has(reading.line_name())
}

fn check_names(readings: [Reading], names: [Text]) {
  if names.has("") {
    fail Problem { message: "can't skip \"\", which is an empty name" }
  }

  var unmatched = Set.of(names)
  for reading in readings {
    _ = unmatched.swap_remove(reading.id)
    _ = unmatched.swap_remove(reading.line_name())
  }

  if names.first_where(name => unmatched.has(name)) is some(name) {
    fail Problem { message: "can't skip \"{name}\", which matches no row" }
  }
}
