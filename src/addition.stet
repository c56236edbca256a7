// Adds an entry to the book's text, if the book is still sound with it.
import ./book { Book }
import ./entry { Entry, refusal }
import ./units { Time }

pub data Addition {
  text: Text,
  written: Entry,
  line: Text,
  line_number: Int,
  before: Book,
  after: Book,
}

// Fails with BadLine if the book was already wrong, and with Refusal if the entry is.
pub fn add(text: Str, words: [Str], note: Str?, now: Time) -> Addition {
  require not words.is_empty()

  // All that was in the book stays, comments included.
  claim if succeeds { result.text.starts_with(text) }

  // The entry is the last line, and the longer book can be read, as just what the run reports on.
  claim if succeeds {
    result.text.ends_with(result.line + "\n") and result.line.starts_with(words.join(" "))
  }

  claim if succeeds { identical(book.parse(result.text), result.after) }

  before = book.parse(text)

  // The words are read before they're joined, so none can hold a space, a # or a second line.
  written = entry.parse(words)
  if written.time() is some(at) and at > now {
    fail refusal("{at} is in the future, since it's now {now}")
  }

  line = words.join(" ") + comment(note)
  line_break = if text.is_empty() or text.ends_with("\n") { "" } else { "\n" }
  line_number = text.count("\n") + line_break.size + 1
  longer = text + "{line_break}{line}\n"
  after = book.parse(longer) catch e {
    fail refusal(
      if e.number == line_number { e.reason } else { "line {e.number} would be wrong: {e.reason}" }
    )
  }

  Addition { text: longer, written, line, line_number, before, after }
}

fn comment(note: Str?) -> Text {
  text = note else return ""
  if text.chars.any(c => c is '\n' | '\r' or c.is_unsafe_to_print()) {
    fail refusal("a note has to be one line of text")
  }

  "  # {text}"
}
