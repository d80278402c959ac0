// Sets aside the readings that the user named, before anything is worked out from a campaign, and
// counts the later ones once the rest are compared.
import ./analysis { Analysis, Finding }
import ./campaign { Campaign, Reading }
import ./comparison { Outcome }
import ./problem { Problem }
import ./verdict

// Both keep the file's order. `used` holds nothing that a skipped reading measured.
pub data Selection { used: Campaign, skipped: List<Reading> }

// Each list is one use of an option, such as "B17, line 40".
pub fn names_in(lists: [Text]) -> List<Text> {
  lists.flat_map(list => list.split(',').map(name => "{name.trim()}"))
}

spec fn stands_for(name: Str, reading: Reading) -> Bool {
  name.size > 0 and (name == reading.id or name == "line {reading.line}")
}

spec fn is_named(reading: Reading, names: [Text]) -> Bool {
  any name in names { stands_for(name, reading) }
}

// A reading is skipped just if it's named, and the rest are used as they are.
pub spec fn Selection.divides(self, readings: [Reading], names: [Text]) -> Bool {
  identical(@skipped, readings.filter(reading => is_named(reading, names)))
    and identical(@used.readings, readings.filter(reading => not is_named(reading, names)))
}

pub fn select(measured: Campaign, names: [Text]) -> Selection {
  claim if succeeds { result.divides(measured.readings, names) }
  claim if succeeds {
    result.used.readings.size + result.skipped.size == measured.readings.size
  }

  // The rest of what's used comes from the used readings, so no skipped one can change it.
  claim if succeeds { result.used.separator == measured.separator }
  claim if succeeds {
    identical(
      some(result.used.calibration),
      result.used.readings.map(reading => reading.calibration).max(),
    )
  }

  // No name is passed over, and some reading is left.
  claim if succeeds {
    result.used.readings.size > 0 and every name in names {
      any reading in measured.readings { stands_for(name, reading) }
    }
  }

  check_names(measured.readings, names)
  named = Set.of(names)
  prove every reading in measured.readings { is_in(named, reading) == is_named(reading, names) }
  proof filter_same(
    measured.readings,
    reading => is_in(named, reading),
    reading => is_named(reading, names),
  )
  proof filter_same(
    measured.readings,
    reading => not is_in(named, reading),
    reading => not is_named(reading, names),
  )

  used = measured.readings.filter(reading => not is_in(named, reading))
  if used.is_empty() { fail Problem { message: "can't skip every reading" } }
  Selection {
    used: Campaign.of(used, measured.separator),
    skipped: measured.readings.filter(reading => is_in(named, reading)),
  }
}

fn is_in(names: Set<Text>, reading: Reading) -> Bool {
  names.has(reading.id) or names.has(reading.line_name())
}

fn check_names(readings: [Reading], names: [Text]) {
  claim succeeds == every name in names {
    any reading in readings { stands_for(name, reading) }
  }

  if names.has("") {
    fail Problem { message: "can't skip \"\", which is an empty name" }
  }

  var unmatched = Set.of(names)
  for at, reading in readings {
    invariant every name in names {
      unmatched.has(name) == every i in 0..at { not stands_for(name, readings[i]) }
    }

    _ = unmatched.swap_remove(reading.id)
    _ = unmatched.swap_remove(reading.line_name())
  }

  if names.first_where(name => unmatched.has(name)) is some(name) {
    fail Problem { message: "can't skip \"{name}\", which matches no row" }
  }
}

// A later reading that was skipped has no part in the comparison, but it's still a later point. So
// it's counted as not comparable, in its place in the file.
pub fn count_skipped(take compared: Analysis, skipped: [Reading]) -> Analysis {
  claim result.findings.size == compared.findings.size + skipped.size and result.is_tallied()
  claim is_permutation(result.findings, compared.findings + skipped.map(skipped_finding))
  claim every i in 1..result.findings.size {
    result.findings[i - 1].outcome.reading.line <= result.findings[i].outcome.reading.line
  }

  // Nothing but the list and its counts is touched.
  claim identical(result, Analysis { ..compared, findings: result.findings, tally: result.tally })

  var found = compared
  found.findings.append(skipped.map(skipped_finding))
  found.findings.sort_by_int(finding => finding.outcome.reading.line)
  found.tally = verdict.tally(found.findings.map(finding => finding.outcome.verdict()))
  found
}

fn skipped_finding(reading: Reading) -> Finding {
  claim identical(result.outcome.reading, reading) and result.outcome.verdict() == :not_comparable
  claim result.region is none

  outcome = Outcome { reading, comparison: none }
  Finding { outcome, local: none, region: none, remeasure: none, is_skipped: true }
}
