import ./channel { RadioCount, max_radios }
import ./traffic { Pattern, Traffic }

// This only deals coins.
fn no_traffic(radios: RadioCount, seed: Int) -> Traffic {
  Traffic.new(Pattern { radios, load: 0.0, rush: 0, rush_every: 1000 }, seed)
}

// Gives each of these radios a message, plays one round, and returns how many slots it took.
fn play_round(edit channel: Channel, waiting: [Radio], edit traffic: Traffic) -> Int {
  var tree = Tree.new(), block = Block.new(), slots = 0
  for radio in waiting {
    _ = channel.arrive(radio)
    tree.next_round.add_if(true, radio)
  }

  loop {
    traffic.deal(edit block, traffic.slot + 1)
    _ = tree.play(edit channel, block)
    slots += 1
    if tree.next_group_size() is none { return slots }
  }
}

test "a round lets each of its radios through once" (radios: List<Radio>, seed: Int) {
  var traffic = no_traffic(max_radios, seed), channel = Channel.new(max_radios)
  waiting = Set.of(radios).keys()

  // Each has a second message, which has to wait.
  for radio in waiting { _ = channel.arrive(radio) }
  before = copy channel.queues
  _ = play_round(edit channel, waiting, edit traffic)
  expect channel.queues == before
}

// The means for 0 to 4 radios are from Massey, "Collision-resolution algorithms" (1981).
test "a round takes as long as the textbook says" {
  var traffic = no_traffic(4, 1), channel = Channel.new(4)
  for size, mean in [1.0, 1.0, 5.0, 7.667, 10.524] {
    waiting = List.filled_by(size, radio => Radio(radio))
    var slots = 0
    for _ in 0..4000 { slots += play_round(edit channel, waiting, edit traffic) }
    expect (F64(slots) / 4000.0 - mean).abs() < 0.2
  }
}
