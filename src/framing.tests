test "a line of 64 KiB is whole, and a longer one is too long, however it ends" {
  (longest, ending) = ("x".repeat(65_536), each("\n", "\r\n"))
  expect next_line(longest + ending + "more") is :whole(_)
  expect next_line(longest + "x" + ending) is :too_long
}

test "a line with no end yet is too long only once a CR couldn't account for it" {
  expect next_line("") is :unfinished
  expect next_line("x".repeat(65_536) + "\r") is :unfinished
  expect next_line("x".repeat(65_538)) is :too_long
}
