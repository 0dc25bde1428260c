import random

test "the senders are the radios whose own coins come up" (
  coins: Coins,
  waiting: List<Radio>,
  one_in: Odds,
) {
  expect coins.senders(waiting, one_in) == match waiting.filter(r => coins.comes_up(r, one_in)) {
    [] => :nobody
    [radio] => :one(radio)
    else => :several
  }
}

test "a chance of one in one is certain" (coins: Coins, radio: Radio) {
  expect coins.comes_up(radio, 1)
}

// If the flips were biased or related, these shares would be off, and so would the Bayesian rule.
test "ten radios that send one time in ten are heard as often as independent ones would be" {
  var rng = random.new(1), empties = 0, successes = 0
  waiting = List.filled_by(10, radio => Radio(radio))
  for _ in 0..50_000 {
    senders = Coins { key: u32.wrap(rng.next()) }.senders(waiting, 10)
    empties += Int(senders is :nobody)
    successes += Int(senders is :one(_))
  }

  // The chances are 0.9^10 and 0.9^9, and a standard deviation is about 108.
  expect (empties - 17_434).abs() < 430
  expect (successes - 19_371).abs() < 430
}
