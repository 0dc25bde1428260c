import random
import ./plain/race as plain

test "a coin comes up when the plain version's does" (coins: Coins, radio: Radio, one_in: Odds) {
  expect coins.comes_up(radio, one_in) == plain.comes_up(coins.key, radio, one_in)
}

test "a chance of one in one is certain" (coins: Coins, radio: Radio) {
  expect coins.comes_up(radio, 1)
}

// If the flips were biased or related, these shares would be off, and so would the Bayesian rule.
test "ten radios that send one time in ten are heard as often as independent ones would be" {
  var rng = random.new(1), empties = 0, successes = 0
  waiting = List.filled_by(10, radio => Radio(radio))
  for _ in 0..50_000 {
    coins = Coins { key: u32.wrap(rng.next()) }
    senders = waiting.count(radio => coins.comes_up(radio, 10))
    empties += Int(senders == 0)
    successes += Int(senders == 1)
  }

  // The chances are 0.9^10 and 0.9^9, and a standard deviation is about 108.
  expect (empties - 17_434).abs() < 430
  expect (successes - 19_371).abs() < 430
}

test "a flip is above a limit that's just below it, and no higher one" (key: u32, radio: Radio) {
  flipped = flip(key, salt(radio))
  expect not is_above(key, salt(radio), flipped)
  if flipped > 0 { expect is_above(key, salt(radio), flipped - 1) }
}

test "a flip tells which radio made it" (key: u32, radio: Radio) {
  expect flipper(key, flip(key, salt(radio))) == radio
}
