// Runs the real main on a simulated machine, whose clock starts at 2027-03-01T09:00. The tests in
// commands/, which has a file for each subject, use these helpers too.
import server/scenarios { CommandResult, run_command, start_command }

// In both tanks, each inch is a barrel.
pub const sample = """
  tank north 10ft=120
  tank south 5ft=60 10ft=120
  gauge 2027-02-26T07:00 north=8ft,4in south=1ft,2in
  transfer 2027-02-26T10:00 north south 20
  gauge 2027-02-27T07:00 north=6ft4in,4in south=3ft6-1/2in,2.5in
  ticket 2027-02-27T15:00 4471 north 60  # Plains
  loss 2027-02-27T16:00 south 1.5
  gauge 2027-02-28T07:00 north=1ft2in,4in south=4ft3in,2.5in

  """

pub fn with_files(files: [(Str, [u8])], scene: fn()) {
  scenarios.run(main, autostart: false, files: files, scene)
}

pub fn with_book(text: Str, scene: fn()) { with_files([("tankbook.txt", text)], scene) }

// Runs a command that has to succeed.
pub fn output(arguments: Str) -> Text {
  result = run_command(arguments)
  expect (result.exit_code, result.stderr) == (0, "")
  result.stdout
}

pub fn failure(exit_code: u8, message: Str) -> CommandResult {
  CommandResult { exit_code, stderr: "tankbook: {message}\n" }
}

// Many books here are dated in the future, so that the clock has no part in their status.
pub fn future_caution(latest: Str) -> Text {
  "An entry is dated {latest}, which is in the future. "
    + "Don't rely on these figures until it or the clock is corrected."
}

test "a book that's missing or has a mistake gives no figures" with scenarios {
  with_book(sample + "loss 2027-02-27T16:00 east 1", () => {
    expect run_command("report") == failure(2, "line 9 of the book: there's no tank named east")
    expect run_command("report --book x")
      == failure(2, "\"x\": no such file or folder. To start a book, add a tank (see --help)")
  })
}

test "a reader that goes away ends the tool with 141" with scenarios {
  with_book(sample, () => {
    process = start_command("report")
    process.close_output()
    expect process.wait_for_exit(1m) == 141
  })
}
