fn numbered(number: Int) -> Entry { Entry { code: :undefined_header, detail: "{number}" } }

test "a full queue keeps its errors, and marks where others were lost" {
  var queue = ErrorQueue {}
  for number in 0..300 { queue.push(numbered(number)) }
  expect queue.pop() == numbered(0)
  queue.push(numbered(300))  // The marker has taken that place.
  expect queue.pop() == numbered(1)
  queue.push(numbered(301))
  queue.push(numbered(302))

  for number in 2..256 { expect queue.pop() == numbered(number) }
  expect queue.pop()?.code == :queue_overflow
  expect queue.pop() == numbered(301)
  expect queue.pop()?.code == :queue_overflow
  expect queue.pop() is none
}
