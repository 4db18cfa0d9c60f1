// These tests run the real main on a simulated machine. Each begins on 2027-03-01 at 09:00 UTC.
import server/scenarios { CommandResult, run_command }

with scenarios

const plans = "plan basic 9.00\nplan pro 30.00\n"

fn with_book(events: Str, scene: fn()) {
  scenarios.run(main, autostart: false, files: [("book", plans + events + "\n")], scene)
}

// ## Quotes

test "a quote itemizes each ended month" {
  events = """
    2027-01-22 ann subscribe basic c1
    2027-02-11 ann upgrade pro
    2027-02-20 ann pause
    2027-02-25 ann resume
    """
  january = """
    ann, 2027-01
    2027-01-22 to 2027-01-31  basic at 9.00 a month  10 of 31 days  2.90
    Total                                                           2.90

    """
  february = """
    ann, 2027-02
    2027-02-01 to 2027-02-10  basic at 9.00 a month  10 of 28 days   3.21
    2027-02-11 to 2027-02-19  pro at 30.00 a month    9 of 28 days   9.65
    2027-02-25 to 2027-02-28  pro at 30.00 a month    4 of 28 days   4.28
    Total                                                           17.14

    """
  with_book(events, () => {
    expect run_command("quote book") == CommandResult { stdout: "{january}\n{february}" }
    expect run_command("quote book --month 2027-02") == CommandResult { stdout: february }
    expect run_command("quote book --month 2027-03") == CommandResult {}
  })
}

test "a file that's missing or has a mistake is refused" {
  with_book("2027-01-22 ann subscribe gold c1", () => {
    mistake = "chargerun: book, line 3: there's no plan with this name\n"
    expect run_command("quote book") == CommandResult { exit_code: 2, stderr: mistake }
    expect run_command("quote x")
      == CommandResult { exit_code: 2, stderr: "chargerun: \"x\": no such file or folder\n" }
  })
}
