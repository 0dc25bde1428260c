import ./belief { Range }

test "a range includes both of its ends" {
  var accuracy = Accuracy {}
  guess = Guess { estimate: 3, range: Range { low: 2, high: 4 } }
  for truth in 0..7 { accuracy.add(guess, truth) }
  expect accuracy == Accuracy { radios_off: 12, slots_in_range: 3 }
}
