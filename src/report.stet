// The report that's printed.
import printf
import unicode
import ./analysis { Analysis, Finding }
import ./campaign { Reading }
import ./comparison { Budget }
import ./drift { Corrected }
import ./duty_analysis { DutyAnalysis }
import ./duty_comparison { Contrast, DutyOutcome }
import ./numbers { coordinate, percent, signed, with_uncertainty }
import ./offset { Offset }
import ./plane { Range }
import ./regions { Region }
import ./surface { Estimate, Surface }
import ./verdict { Change, Tally, Verdict }

// How many points a list shows, before it says how many more there are.
const max_listed = 15

// Skipped later readings are among the findings. The first campaign's have none, so they're passed.
pub fn write(
  before: Corrected,
  after: Corrected,
  found: Analysis,
  skipped_before: [Reading],
) -> Text {
  proved require found.is_tallied()

  claim result.contains(counts_of(found.findings))

  skipped_after = found.findings.filter_map(finding => {
    if finding.is_skipped { finding.outcome.reading } else { none }
  })

  opening: List<Text> = [
    campaign_line("Before", before)
      + skipped_line(skipped_before)
      + campaign_line("After", after)
      + skipped_line(skipped_after)
      + mesh_lines(found.surface),
    "Differences are after minus before, in percentage points, with ± at 95%.\n",
    offset_section(found.offset),
    found.duty.map(duty => average_section(duty.average, found.offset)) else "",
    found.duty.map(duty_points_section) else "",
  ]
  estimates = found.findings.filter_map(finding => finding.outcome.comparison?.expected)
  closing: List<Text> = [
    regions_section(found.regions),
    remeasure_section(found.findings),
    cautions("before", before)
      + cautions("after", after)
      + curvature_caution("before", estimates, "later point")
      + thinness_caution("before", found.surface),
  ]

  join_sections(opening) + "\n" + tally_section(found) + "\n" + join_sections(closing)
}

fn join_sections(sections: [Text]) -> Text {
  sections.filter(section => not section.is_empty()).join("\n")
}

fn campaign_line(title: Str, campaign: Corrected) -> Text {
  start = "{title}: {campaign.readings.size.with_noun("reading", "readings")}"
  line = campaign.drift else return "{start}\n"
  total = with_uncertainty(Change { difference: line.total, uncertainty: line.uncertainty })
  "{start}, corrected for a drift of {total} from {line.reading_count.with_commas()} reference readings\n"
}

// Unlike the other lists, this one is never cut short.
fn skipped_line(skipped: [Reading]) -> Text {
  if skipped.is_empty() { return "" }
  names = skipped.map(reading => reading.name()).join(", ")
  "  Skipped: {printf.replace_control_chars(names)}\n"
}

fn mesh_lines(earlier: Surface) -> Text {
  var text = "Measured region: {earlier.mesh.triangles.size.with_noun("triangle", "triangles")}"
  text += " within speed {span(earlier.axes.speed)} and flow {span(earlier.axes.flow)}\n"
  if earlier.mesh.left_out > 0 {
    text += "  Left out as gaps: {earlier.mesh.left_out.with_commas()} with a side"
    text += " over {earlier.mesh.max_gap.to_fixed(3)} of the range (--max-gap)\n"
  }

  text
}

fn span(range: Range) -> Text { "{coordinate(range.low)} to {coordinate(range.high)}" }

fn offset_section(overall: Offset?) -> Text {
  found =
    overall else return "Overall offset: unknown, since no later point is in the measured region\n"
  judgment = found.verdict()?.words else "but too few points share it to call it uniform"
  points = found.operating_points.with_noun("operating point", "operating points")
  var text = "Overall offset: {with_uncertainty(found.change())}, {judgment}\n"
  text += "  Shared by {found.agreeing.with_commas()} of {points}\n"
  text + budget_line(found.budget)
}

fn budget_line(budget: Budget) -> Text {
  "  Uncertainty: measurement {percent(budget.measurement)}, drift {percent(budget.drift)},"
    + " interpolation {percent(budget.interpolation)}, calibration {percent(budget.calibration)}\n"
}

fn average_section(average: Contrast?, overall: Offset?) -> Text {
  title = "Weighted average efficiency"
  found = average else return "{title}: unknown, since part of the duty is not comparable\n"
  var text = "{title}: {with_uncertainty(found.change())}, {found.verdict().words}\n"
  text += "  Before {percent(found.before)}, after {percent(found.after)}\n"
  text += budget_line(found.budget)
  if overall is some(uniform) and uniform.verdict() is not none {
    beyond = uniform.taken_from(found.difference, found.budget)
    side = beyond.direction()?.name else "indistinguishable"
    text += "  Beyond the offset: {with_uncertainty(beyond)}, {side}\n"
  }

  text
}

fn duty_points_section(found: DutyAnalysis) -> Text {
  var rows: List<List<Text>> = [
    ["point", "speed", "flow", "weight", "before", "after", "difference", "verdict"],
  ]
  rows.append(found.outcomes.map(duty_cells))
  compared = found.outcomes.filter(outcome => outcome.contrast is not none)
  "Duty points: {found.outcomes.size.with_commas()}\n"
    + indented_table(rows, [:left, :right, :right, :right, :right, :right, :right])
    + curvature_caution("before", compared.filter_map(outcome => outcome.before), "duty point")
    + curvature_caution("after", compared.filter_map(outcome => outcome.after), "duty point")
    + thinness_caution("after", found.later)
}

fn duty_cells(outcome: DutyOutcome) -> List<Text> {
  [
    outcome.point.name,
    coordinate(outcome.point.speed),
    coordinate(outcome.point.flow),
    "{(100.0 * outcome.share).round_to(1).to_fixed(1)}%",
    outcome.before.map(found => percent(found.efficiency)) else "",
    outcome.after.map(found => percent(found.efficiency)) else "",
    outcome.contrast.map(found => with_uncertainty(found.change())) else "",
    duty_verdict(outcome),
  ]
}

fn duty_verdict(outcome: DutyOutcome) -> Text {
  if outcome.contrast is some(found) { return found.verdict().words }
  if outcome.before is not none { return "not comparable: only before covers it" }
  if outcome.after is not none { return "not comparable: only after covers it" }
  "not comparable: neither covers it"
}

fn tally_section(found: Analysis) -> Text {
  proved require found.is_tallied()

  claim result == counts_of(found.findings)

  tally = found.tally
  most = max(max(tally.better, tally.worse), max(tally.indistinguishable, tally.not_comparable))
  width = most.with_commas().size
  "Later points: {found.findings.size.with_commas()}\n"
    + "  better             {tally.better.with_commas().pad_start(width)}\n"
    + "  worse              {tally.worse.with_commas().pad_start(width)}\n"
    + "  indistinguishable  {tally.indistinguishable.with_commas().pad_start(width)}\n"
    + "  not comparable     {tally.not_comparable.with_commas().pad_start(width)}\n"
}

// The lines that say how many findings there are, and how many of them have each verdict.
pub spec fn counts_of(findings: [Finding]) -> [u8] {
  better = analysis.count_verdicts(findings, :better)
  worse = analysis.count_verdicts(findings, :worse)
  same = analysis.count_verdicts(findings, :indistinguishable)
  outside = analysis.count_verdicts(findings, :not_comparable)
  width = decimal_with_commas(max(max(better, worse), max(same, outside))).size
  "Later points: "
    + decimal_with_commas(findings.size)
    + "\n"
    + count_line("  better             ", better, width)
    + count_line("  worse              ", worse, width)
    + count_line("  indistinguishable  ", same, width)
    + count_line("  not comparable     ", outside, width)
}

spec fn count_line(label: [u8], count: Int, width: Int) -> [u8] {
  label + decimal_with_commas(count).pad_start(width, ' ') + "\n"
}

fn regions_section(regions: [Region]) -> Text {
  if regions.is_empty() { return "Regions of local change: none\n" }
  var text = "Regions of local change: {regions.size}\n"
  for index, region in regions { text += region_lines(index + 1, region) }
  text
}

fn region_lines(number: Int, region: Region) -> Text {
  readings = region.findings.map(finding => finding.outcome.reading)
  changes = region.findings.filter_map(finding => finding.local)
  mean = changes.sum(change => change.difference) / F64(changes.size)
  peak = changes.max_by(change => change.difference.abs()) else panic("a region has points")
  tally = verdict.tally(region.findings.map(finding => finding.outcome.verdict()))
  counts = Verdict.all
    .filter(kind => tally.of(kind) > 0)
    .map(kind => "{tally.of(kind).with_commas()} {kind.words}")
  var names = readings.first_items(max_listed).map(reading => reading.name()).join(", ")
  if readings.size > max_listed {
    names += " and {(readings.size - max_listed).with_commas()} more"
  }

  size = "{readings.size.with_commas()} points {region.direction.name} the offset"
  speeds = Range.of(readings.map(reading => reading.speed))
  flows = Range.of(readings.map(reading => reading.flow))
  var lines: List<Text> = [
    "  {number}. {size}, by {signed(mean)} on average and {with_uncertainty(peak)} at the peak",
    "Speed {span(speeds)}, flow {span(flows)}",
    "With the offset included: {counts.join(", ")}",
    "Points: {names}",
  ]
  if region.leans_on is some(name) {
    lines.push("All of them lean on one reading of the first campaign, so check it: {name}")
  }

  lines.map(line => printf.replace_control_chars(line)).join("\n     ") + "\n"
}

fn remeasure_section(findings: [Finding]) -> Text {
  var doubtful = findings.filter_map(finding => finding.remeasure.map(reason => (reason, finding)))
  if doubtful.is_empty() { return "Worth measuring again: none\n" }
  doubtful.sort_by(
    ((reason, finding)) => (Int(reason), -(finding.local?.difference else 0.0).abs())
  )

  var rows: List<List<Text>> = [["point", "speed", "flow", "difference", "why"]]
  for (reason, finding) in doubtful.first_items(max_listed) {
    reading = finding.outcome.reading
    difference = finding.outcome.comparison.map(found => with_uncertainty(found.change())) else ""
    rows.push([
      reading.name(),
      coordinate(reading.speed),
      coordinate(reading.flow),
      difference,
      reason.words,
    ])
  }

  var text = "Worth measuring again: {doubtful.size.with_commas()}\n"
  text += indented_table(rows, [:left, :right, :right, :right])
  if doubtful.size > max_listed {
    text += "  and {(doubtful.size - max_listed).with_commas()} more\n"
  }

  text
}

// What the reader should know before trusting the numbers.
fn cautions(name: Str, campaign: Corrected) -> Text {
  var text = ""
  if campaign.drift is none and campaign.has_repeats {
    text += "Caution: the {name} campaign's reference repeats are too close in time, so its drift is unknown.\n"
  } else if campaign.drift is none {
    text += "Caution: the {name} campaign repeats no reference point, so its drift is unknown.\n"
  }

  if campaign.calibration == 0.0 {
    text += "Caution: the {name} campaign has no calibration uncertainty, so ± may be too small.\n"
  }

  text
}

fn curvature_caution(name: Str, estimates: [Estimate], noun: Str) -> Text {
  count = estimates.count(estimate => not estimate.knows_curvature)
  if count == 0 { return "" }
  points = count.with_noun(noun, "{noun}s")
  "Caution: the {name} campaign is too sparse to show the hill's curvature at {points}.\n"
}

fn thinness_caution(name: Str, campaign: Surface) -> Text {
  thinness = campaign.thinness else return ""
  "Caution: the {name} campaign {thinness.words}, so nothing between them is compared.\n"
}

fn indented_table(rows: [List<Text>], alignments: [unicode.Align]) -> Text {
  unicode.format_table(rows, alignments).lines().map(line => "  {line}\n").join("")
}
