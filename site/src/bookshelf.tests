import test_tabs
import ./player { open_stored, read_book }
import ./samples

with test_tabs

test "an author who learned a lesson at first hand says that it happened to them" {
  expect read_book(open_stored(samples.minutes), "Socket").contains(
    "After what happened to Bristle in week 1, I resolved that the King would never hear bad news from me. After what happened to me in week 2, I copied everything, including the menus."
  )
}
