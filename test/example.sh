#!/bin/sh
# Runs the example, and then the same made-up turbine with 100,000 readings in each campaign,
# and a duty point for each hour of a year.
set -eu
project=$(cd "$(dirname "$0")/.." && pwd)
formulas=$project/example/francis.formulas

expect_line() {
  grep -qE -- "$1" report || { echo "expected '$1' in: $(head -40 report)"; exit 1; }
}

"$PROGRAM" "$formulas" "$project/example/before.csv" "$project/example/after.csv" > report
expect_line '^Overall offset: \+0\.399 ± 0\.186, better$'
expect_line '^Regions of local change: 1$'
expect_line '^  A31 .* stands out'

"$PROGRAM" "$formulas" "$project/example/before.csv" "$project/example/after.csv" \
  --duty "$project/example/duty.csv" > report
expect_line '^Weighted average efficiency: \+0\.716 ± 0\.314, better$'

"$PROGRAM" "$formulas" "$project/example/before.csv" "$project/example/after.csv" \
  --duty "$project/example/duty.csv" --skip-after A31 > report
expect_line '^  Skipped: A31$'
expect_line '^Weighted average efficiency: \+0\.718 ± 0\.219, better$'

python3 "$project/test/make_campaigns.py" 316 316
"$PROGRAM" "$formulas" before.csv after.csv --points points.csv > report
expect_line '^Overall offset: \+0\.3[3-7]'
expect_line '^  1\. 2.,... points above the offset'

# The report's counts are those of the file, which has each later point once.
python3 - <<'PYTHON'
import collections, csv, re

rows = list(csv.DictReader(open("points.csv", encoding="utf-8-sig")))
assert [row["id"] for row in rows] == [row["id"] for row in csv.DictReader(open("after.csv"))]
counts = collections.Counter(row["verdict"] for row in rows)
report = open("report", encoding="utf-8").read()
for verdict in ["better", "worse", "indistinguishable", "not comparable"]:
    assert re.search(rf"^  {verdict} +{counts[verdict]:,}$", report, re.M), verdict
for row in rows:
    assert row["verdict"] != "better" or float(row["difference"]) > float(row["uncertainty"]), row
PYTHON

python3 - > duty.csv <<'PYTHON'
from math import sin

print("id,speed,flow,weight")
for hour in range(8760):
    print(f"H{hour},{0.18 + 0.02 * sin(hour / 1394):.5f},{0.155 + 0.035 * sin(hour / 3.82):.5f},1")
PYTHON
"$PROGRAM" "$formulas" before.csv after.csv --duty duty.csv > report
expect_line '^Duty points: 8,760$'

# The made-up turbine's true gain over these hours is 0.498.
expect_line '^Weighted average efficiency: \+0\.(49|50|51). ± 0\.170, better$'
[ "$(grep -oE '^  H[0-9]+' report | tr -d ' ')" = "$(grep -oE '^H[0-9]+' duty.csv)" ] ||
  { echo "the report doesn't list every hour in order"; exit 1; }

# Skips a tenth of each campaign: the first by id, and the later one by line.
ids=$(seq -s , -f 'B%.0f' 10 10 100000)
"$PROGRAM" "$formulas" before.csv after.csv --duty duty.csv --points points.csv \
  --skip-before "$ids" --skip-after "$(seq -s , -f 'line %.0f' 11 10 100001)" > report
expect_line '^Before: 90,173 readings'
expect_line '^After: 90,173 readings'
expect_line '^Later points: 100,173$'
expect_line '^Overall offset: \+0\.3[3-7]'
[ "$(sed -n 's/^  Skipped: //p' report | tr -d ' ')" = "$(echo "$ids"; echo "$ids" | tr B A)" ] ||
  { echo "the report doesn't list every skipped row in order"; exit 1; }
