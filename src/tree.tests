import random

// Returns the radios that got through in one round, in order, and how many slots it took.
fn play_round(waiting: [Radio], edit rng: random.Rng) -> (List<Radio>, Int) {
  var tree = Tree.new(), through = List<Radio>(), slots = 0
  loop {
    coins = Coins { key: u32.wrap(rng.next()) }
    match tree.senders(waiting) {
      :nobody => tree.hear(:empty, coins)
      :several => tree.hear(:collision, coins)
      :one(radio) => {
        through.push(radio)
        tree.hear(:success, coins)
      }
    }

    slots += 1
    if tree.starts.is_empty() { return (through, slots) }
  }
}

test "a round lets each of its radios through once" (radios: List<Radio>, seed: Int) {
  var rng = random.new(seed)
  waiting = Set.of(radios).keys()
  (through, _) = play_round(waiting, edit rng)
  expect through.sorted() == waiting.sorted()
}

// The means for 0 to 4 radios are from Massey, "Collision-resolution algorithms" (1981).
test "a round takes as long as the textbook says" {
  var rng = random.new(1)
  for size, mean in [1.0, 1.0, 5.0, 7.667, 10.524] {
    waiting = List.filled_by(size, radio => Radio(radio))
    var slots = 0
    for _ in 0..4000 { slots += play_round(waiting, edit rng).1 }
    expect (F64(slots) / 4000.0 - mean).abs() < 0.2
  }
}
