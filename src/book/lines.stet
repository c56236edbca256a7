// The book's text as entries, each with the number of its line, so that a refusal can name it.
import ../entry { Entry, Refusal, refusal }

pub data BadLine { number: Int, reason: Text }

pub data Line { number: Int, entry: Entry }

pub fn on_line<T>(number: Int, work: fn() -> T fails Refusal) -> T {
  work() catch e { fail BadLine { number, reason: e.reason } }
}

pub fn read_lines(text: Str) -> List<Line> {
  var lines = List<Line>()
  for index, line in text.trim_prefix("\u{feff}").lines() {
    (before_comment, comment) = line.cut('#')
    on_line(index + 1, () => check_comment(comment else ""))
    words = before_comment.words().list()
    if words.is_empty() { continue }
    lines.push(Line { number: index + 1, entry: on_line(index + 1, () => entry.parse(words)) })
  }

  lines
}

// An editor may show what follows one of these as a line of its own, where it would look entered.
fn check_comment(comment: Str) {
  if comment.trim_end().chars
      .any(c => c is '\r' | '\u{b}' | '\u{c}' | '\u{85}' | '\u{2028}' | '\u{2029}') {
    fail refusal("the comment runs on past a line break of the wrong kind. Retype that break")
  }
}
