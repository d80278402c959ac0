// The regions in the report, and its advice on what to measure again.
import server/scenarios
import ../main { Inputs, small, with_tool }

test "a local loss is printed as below the offset" with scenarios {
  with_tool(() => {
    after = small.after.replace("85.6", "83.6").replace("86.6", "84.6").replace("87.6", "85.6")
    report_text = Inputs { ..small, after }.run().stdout

    // Point b was as low already, and no later point lies between it and g.
    expect report_text.contains("1. 4 points below the offset, by -1.000 on average")
    expect report_text.contains("With the offset included: 4 worse\n")
  })
}
