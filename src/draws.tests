test "the draws are the generator's own, however they're taken" (seed: Int, piece: u16) {
  var rng = random.new(seed), draws = Draws.new(rng), taken = 0
  while taken < 3 * batch_size {
    numbers = draws.next(Int(piece) + 1)
    expect 1 <= numbers.size <= Int(piece) + 1
    for number in numbers { expect number == rng.next() }
    taken += numbers.size
  }
}
