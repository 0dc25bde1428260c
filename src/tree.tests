import ./channel { RadioCount, max_radios }
import ./traffic { Pattern, Traffic }

// This only deals coins.
fn no_traffic(radios: RadioCount, seed: Int) -> Traffic {
  Traffic.new(Pattern { radios, load: 0.0, rush: 0, rush_every: 1000 }, seed)
}

// Queues a message for each of these radios, and plays one round. Returns how many slots it took,
// and the queues that it left.
fn play_round(messages: [Radio], edit traffic: Traffic) -> (Int, List<Int>) {
  var tree = Tree.new(), channel = Channel.new(traffic.pattern.radios)
  for radio in messages { tree.next_round.add_if(channel.arrive(radio), radio) }

  var block = Block.new(), slots = 0
  loop {
    traffic.deal(edit block, traffic.slot + 1)
    _ = tree.play(edit channel, block)
    slots += 1
    if tree.next_group_size() is none { return (slots, channel.queues) }
  }
}

test "a round lets each of its radios through once" (radios: List<Radio>, seed: Int) {
  var traffic = no_traffic(max_radios, seed)
  waiting = Set.of(radios).keys()

  // Each has a second message, which has to wait.
  (_, queues) = play_round(waiting + waiting, edit traffic)
  expect queues == List.filled_by(max_radios, radio => Int(waiting.has(Radio(radio))))
}

// The means for 0 to 4 radios are from Massey, "Collision-resolution algorithms" (1981).
test "a round takes as long as the textbook says" {
  var traffic = no_traffic(4, 1)
  for size, mean in [1.0, 1.0, 5.0, 7.667, 10.524] {
    waiting = List.filled_by(size, radio => Radio(radio))
    var slots = 0
    for _ in 0..4000 { slots += play_round(waiting, edit traffic).0 }
    expect (F64(slots) / 4000.0 - mean).abs() < 0.2
  }
}
