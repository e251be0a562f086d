// Reads a command's arguments in order. Every number is checked against its range here.
must only panic explicitly

import ./channel { ChannelId, channel_count, channel_name }
import ./errors { Code }
import ./setting { Span }
import ./supply { Slot }

pub type Arguments { words: List<Str>, read_count: Size = 0 }

pub fn Arguments.new(text: Str) -> Arguments {
  Arguments { words: if text.is_blank() { [] } else { text.split(',').list() } }
}

pub fn Arguments.is_finished(self) -> Bool { @read_count >= @words.size }

pub fn Arguments.word(edit self) -> Text {
  word = (@words.get(@read_count) else "").trim()
  if word.is_empty() { fail Code.missing_parameter }
  @read_count += 1
  word
}

pub fn Arguments.channel(edit self) -> ChannelId {
  word = @word()
  for id in 0..channel_count {
    if word.equals_no_case_ascii(channel_name(id)) { return id }
  }

  fail Code.illegal_value
}

pub fn Arguments.is_on(edit self) -> Bool {
  match @word().upper_ascii() {
    "ON" | "1" => true
    "OFF" | "0" => false
    else => fail Code.illegal_value
  }
}

pub fn Arguments.number(edit self, low: F64, high: F64) -> F64 {
  claim if succeeds { low <= result <= high }

  number = @word().to_float() else fail Code.not_a_number
  if not (low <= number <= high) { fail Code.out_of_range }
  number
}

// Reads a number, or the word NONE.
pub fn Arguments.optional_number(edit self, low: F64, high: F64) -> F64? {
  claim if succeeds and result is some(number) { low <= number <= high }

  if not (@words.get(@read_count) else "").trim().equals_no_case_ascii("NONE") {
    return @number(low, high)
  }

  @read_count += 1
  none
}

const max_seconds = 1e6  // over eleven days

// Reads a number of seconds, to the nearest microsecond.
pub fn Arguments.duration(edit self) -> Span {
  micros = (@number(0.0, max_seconds) * 1e6).round().to_int() else panic("it's in range")
  micros * 1us
}

// Reads a place in a list, which a user counts from 1, and returns its index.
pub fn Arguments.index(edit self) -> Int {
  place = @word().to_int() else fail Code.not_a_number
  if place < 1 { fail Code.out_of_range }
  place - 1
}

pub fn Arguments.slot(edit self) -> Slot {
  number = @word().to_int() else fail Code.not_a_number
  Slot.of(number) else fail Code.out_of_range
}
