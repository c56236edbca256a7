// Follows README.md as a new user would. An indented line there is a command, or some of what the
// command before it prints.
import server/scenarios { move_clock }
import ../main { output, with_files }

const readme: Str = embed "../../README.md"

// From the README's 2027-01-07T21:00 until the simulated clock's start.
const since_that_evening = 24h * 52 + 12h

test "the README's examples run as shown, from top to bottom" with scenarios {
  with_files([], () => {
    move_clock(-since_that_evening)
    var printed = ""
    for line in readme.lines() {
      shown = line.strip_prefix("    ") else continue
      match shown.strip_prefix("tankbook") {
        some(arguments) => printed = output(arguments)
        none => expect printed.lines().has(shown)
      }
    }
  })
}
