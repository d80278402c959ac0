#!/bin/sh
# Runs the example, and then the same made-up turbine with 100,000 readings in each campaign.
set -eu
project=$(cd "$(dirname "$0")/.." && pwd)
formulas=$project/example/francis.formulas

expect_line() {
  grep -qE -- "$1" report || { echo "expected '$1' in: $(head -40 report)"; exit 1; }
}

"$PROGRAM" "$formulas" "$project/example/before.csv" "$project/example/after.csv" > report
expect_line '^Overall offset: \+0\.399 ± 0\.186, better$'
expect_line '^Regions of local change: 1$'
expect_line '^  A31 .* stands out'

python3 "$project/test/make_campaigns.py" 316 316
"$PROGRAM" "$formulas" before.csv after.csv --points points.csv > report
expect_line '^Overall offset: \+0\.3[3-7]'
expect_line '^  1\. 2.,... points above the offset'

# The report's counts are those of the file, which has each later point once.
python3 - <<'PYTHON'
import collections, csv, re

rows = list(csv.DictReader(open("points.csv", encoding="utf-8-sig")))
assert [row["id"] for row in rows] == [row["id"] for row in csv.DictReader(open("after.csv"))]
counts = collections.Counter(row["verdict"] for row in rows)
report = open("report", encoding="utf-8").read()
for verdict in ["better", "worse", "indistinguishable", "not comparable"]:
    assert re.search(rf"^  {verdict} +{counts[verdict]:,}$", report, re.M), verdict
for row in rows:
    assert row["verdict"] != "better" or float(row["difference"]) > float(row["uncertainty"]), row
PYTHON
