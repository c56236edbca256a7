// These tests run the real main on a simulated machine, whose clock starts at 2027-03-01T09:00.
import server/scenarios { CommandResult, run_command, start_command }

// In both tanks, each inch is a barrel.
const sample = """
  tank north 10ft=120
  tank south 5ft=60 10ft=120
  gauge 2027-02-26T07:00 north=8ft,4in south=1ft,2in
  transfer 2027-02-26T10:00 north south 20
  gauge 2027-02-27T07:00 north=6ft4in,4in south=3ft6-1/2in,2.5in
  ticket 2027-02-27T15:00 4471 north 60  # Plains
  loss 2027-02-27T16:00 south 1.5
  gauge 2027-02-28T07:00 north=1ft2in,4in south=4ft3in,2.5in

  """

fn with_book(text: Str, scene: fn()) {
  scenarios.run(main, autostart: false, files: [("tankbook.txt", text)], scene)
}

// Runs a command that has to succeed.
fn output(arguments: Str) -> Text {
  result = run_command(arguments)
  expect (result.exit_code, result.stderr) == (0, "")
  result.stdout
}

fn failure(exit_code: u8, message: Str) -> CommandResult {
  CommandResult { exit_code, stderr: "tankbook: {message}\n" }
}

test "the report has a row for each interval, and a total" with scenarios {
  with_book(sample, () => {
    expect output("report") == """
      Barrels of oil since 2027-02-26T07:00
      Measured          Opening  Produced  Picked up  Known loss  Unexplained  Closing
      2027-02-27T07:00   102.00     10.00       0.00        0.00         0.00   112.00
      2027-02-28T07:00   112.00     10.00      60.00        1.50         2.00    58.50
      Total              102.00     20.00      60.00        1.50         2.00    58.50

      """
  })
}

test "a report can cover just some dates" with scenarios {
  with_book(sample, () => {
    expect output("report --from 2027-02-28").contains("Total              112.00     10.00")
    expect output("report --to 2027-02-27").contains("Total              102.00     10.00")
    expect output("report --to 2027-02-26").starts_with("No interval")
    expect run_command("report --from 2027-02-28 --to 2027-02-27").exit_code == 2
  })
}

test "a book that's missing or has a mistake gives no figures" with scenarios {
  with_book(sample + "loss 2027-02-27T16:00 east 1", () => {
    expect run_command("report") == failure(2, "line 9 of the book: there's no tank named east")
    expect run_command("report --book x") == failure(2, "\"x\": no such file or folder")
  })
}

test "a reader that goes away ends the tool with 141" with scenarios {
  with_book(sample, () => {
    process = start_command("report")
    process.close_output()
    expect process.wait_for_exit(1m) == 141
  })
}
