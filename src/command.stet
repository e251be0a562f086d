// Reads the text of one command. Every number is checked against its range here.
import ./errors { Code }

pub type Command = identify | sync | clear_errors | next_error | count_errors

// A keyword may be written in full, or as just its capitals.
table Header   | pattern: Str {
  identify     | "*IDN?"
  sync         | "*OPC?"
  clear_errors | "*CLS"
  next_error   | "SYSTem:ERRor?"
  count_errors | "SYSTem:ERRor:COUNt?"
}

pub fn parse(text: Str) -> Command {
  header_size = text.find_in(blank) else text.size
  header = Header.all.first_where(
    each => spells(text[..header_size].trim_prefix(":"), each.pattern)
  ) else fail Code.undefined_header

  command: Command = match header {
    :identify => :identify
    :sync => :sync
    :clear_errors => :clear_errors
    :next_error => :next_error
    :count_errors => :count_errors
  }

  if not text[header_size..].is_blank() { fail Code.extra_parameter }
  command
}

const blank = ascii_set(" \t")

// Returns whether each of the words between the colons is its keyword's long or short form.
fn spells(text: Str, pattern: Str) -> Bool {
  words = text.split(':').list()
  keywords = pattern.split(':').list()
  if words.size != keywords.size { return false }
  for at, word in words {
    if not is_keyword(word, keywords[at]) { return false }
  }

  true
}

fn is_keyword(word: Str, keyword: Str) -> Bool {
  word.equals_no_case_ascii(keyword)
    or word.bytes.equals_no_case_ascii(keyword.bytes.filter(c => c is not 'a'..='z'))
}
