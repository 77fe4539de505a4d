// These tests run the real main on a simulated machine.
import server/scenarios { CommandResult, run_command, start_command, write_file }

const two_offers = """
  [move]
  move in: 2027-03-01
  move out: 2027-04-15
  [offer Four-weekly]
  rent: 1200 every four weeks
  [offer Monthly]
  rent: 1200 monthly
  """

pub fn with_tool(scene: fn()) {
  scenarios.run(main, autostart: false, files: [("plan", two_offers)], scene)
}

test "the ranking and the schedules" with scenarios {
  expected = """
    Your stay: 2027-03-01 to 2027-04-15 (46 days)

    Rank  Home         Advertised                 Total cost    Extra  Per day
       1  Monthly      1,200.00 monthly             1,800.00    +0.00    39.13
       2  Four-weekly  1,200.00 every four weeks    1,971.43  +171.43    42.86

    1. Monthly
       Tenancy: 2027-03-01 to 2027-04-15 (46 days)
       Cost: 1,800.00 rent

       Date        Payment               Amount      Cost  Cash needed
       2027-03-01  Rent to 2027-03-31  1,200.00  1,200.00     1,200.00
       2027-04-01  Rent to 2027-04-15    600.00    600.00       600.00

    2. Four-weekly
       Tenancy: 2027-03-01 to 2027-04-15 (46 days)
       Cost: 1,971.43 rent

       Date        Payment               Amount      Cost  Cash needed
       2027-03-01  Rent to 2027-03-28  1,200.00  1,200.00     1,200.00
       2027-03-29  Rent to 2027-04-15    771.43    771.43       771.43

    Add [paydays] to see each home's tightest stretch.

    """
  with_tool(() => {
    expect run_command("--schedule plan") == CommandResult { stdout: expected }
    expect run_command("-s -", input: two_offers) == CommandResult { stdout: expected }
    expect not run_command("plan").stdout.contains("Rent to 2027-04-15")
  })
}

test "homes that cost the same are printed with one rank, whatever their deposits" with scenarios {
  twin = "\n[offer Twin]\nrent: 1200 monthly\ndeposit: 9000"
  with_tool(() => {
    lines = run_command("-", input: two_offers + twin).stdout.lines().map(line => "{line}")
    expect lines[3..6].map(row => row.words().list()[..2].join(" "))
      == ["1 Monthly", "1 Twin", "3 Four-weekly"]
    expect lines.filter(line => line.get(1) == '.') == ["1. Monthly", "1. Twin", "3. Four-weekly"]
  })
}

fn expect_stretch(payday: Str, dates: Str, verdict: Str) {
  result = run_command("-", input: "{two_offers}\n[paydays]\npayday: {payday}")
  expect result.stdout.contains("1,800.00 rent\n   Tightest stretch: {dates}\n      {verdict}\n")
}

test "each way to describe the tightest stretch" with scenarios {
  with_tool(() => {
    expect_stretch(
      "monthly from 2027-03-01",
      "2027-03-01 to 2027-03-31 (31 days)",
      "You need 1,200.00.",
    )
    expect_stretch(
      "900 on 2027-03-02",
      "before your first payday, 2027-03-02",
      "You need 1,200.00.",
    )
    expect_stretch(
      "800 on 2027-02-01",
      "from your last payday, 2027-02-01",
      "You need 1,800.00, which is 1,000.00 more than your pay of 800.00.",
    )
    expect_stretch(
      "1500 weekly from 2027-03-01",
      "2027-03-01 to 2027-03-07 (7 days)",
      "You need 1,200.00, which leaves 300.00 of your pay of 1,500.00.",
    )
  })
}

test "a home with nothing to pay has no tightest stretch" with scenarios {
  with_tool(() => {
    plan = "{two_offers.replace("1200", "0")}\n[paydays]\npayday: 2027-03-01"
    expect run_command("-", input: plan).stdout.count("stretch: none, since there's nothing") == 2
  })
}

const example_report: [u8] = embed "../test/example-report.txt"

test "the example plan" with scenarios {
  with_tool(() => {
    expect run_command("-", input: run_command("--example").stdout).stdout.bytes == example_report
    expect run_command("--example plan").exit_code == 2
  })
}

test "a mistake in the plan names its line, and nothing is ranked" with scenarios {
  with_tool(() => {
    expect run_command("-", input: two_offers.replace("1200 monthly", "1200 often"))
      == CommandResult {
        exit_code: 1,
        stderr: "true-rent: line 7: rent: expected weekly, every two weeks, every four weeks or "
          + "monthly, but found \"often\"\n",
      }

    expect run_command("-", input: "")
      == CommandResult { exit_code: 1, stderr: "true-rent: the plan needs a [move] section\n" }

    write_file("binary", [u8(0xff), 0xfe])
    expect run_command("binary") == CommandResult {
      exit_code: 1,
      stderr: "true-rent: the plan has to be plain text, saved as UTF-8\n",
    }
  })
}

test "a wrong command line exits with 2" with scenarios {
  with_tool(() => {
    expect run_command("x")
      == CommandResult { exit_code: 2, stderr: "true-rent: \"x\": no such file or folder\n" }
    expect run_command("").exit_code == 2
    expect run_command("--help").stdout.contains("usage")
  })
}

test "a pasted name can't control the terminal" with scenarios {
  with_tool(() => {
    result = run_command("-", input: two_offers.replace("Monthly", "\u{1b}[2J"))
    expect result.exit_code == 0 and not result.stdout.contains("\u{1b}")
  })
}

test "a reader that goes away ends the tool with 141" with scenarios {
  with_tool(() => {
    process = start_command("plan")
    process.close_output()
    expect process.wait_for_exit(1m) == 141
  })
}
