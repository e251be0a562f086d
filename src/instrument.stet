// The instrument as a script sees it: it runs lines of commands, and words the replies.
import ./command { Command }
import ./errors { Entry, ErrorQueue }

pub type Instrument { errors: ErrorQueue = ErrorQueue() }

pub fn Instrument.new() -> Instrument { Instrument {} }

// Runs the commands between the semicolons, and returns the replies to those that are queries.
// It stops at the first error, so that "set the limit; switch on" never does only the second.
pub fn Instrument.run_line(edit self, line: Str) -> Text? {
  var replies = List<Text>()
  for part in line.split(';') {
    text = part.trim()
    if text.is_empty() { continue }
    reply = @run(command.parse(text)) catch code {
      @errors.push(Entry { code, detail: printable(text) })
      break
    }

    if reply is some(answer) { replies.push(answer) }
  }

  if replies.is_empty() { none } else { replies.join(";") }
}

pub fn Instrument.report_long_line(edit self) { @errors.push(Entry { code: :line_too_long }) }

fn Instrument.run(edit self, request: Command) -> Text? {
  match request {
    :identify => return "Stet,Bench Power Supply,0,1.0"
    :sync => return "1"
    :clear_errors => @errors.clear()
    :next_error => return @errors.pop()?.text() else `0,"No error"`
    :count_errors => return "{@errors.entries.size}"
  }

  none
}

const max_detail_size = 80

// Returns the start of a client's text, in a form that's safe to send to another's terminal.
fn printable(text: Str) -> Text {
  text.bytes.first_items(max_detail_size)
    .map(c => if c is ' '..='~' { c } else { '?' })
    .utf8_lossy()
}
