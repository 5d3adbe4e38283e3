import messages

test "a band that has been seen is never shown as 0%" with Intl = messages.English {} {
  expect share(3, 365) == "<1%" and share(4, 365) == "1%" and share(0, 365) == "0%"
}
