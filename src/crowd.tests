import ./coins { Coins, Odds }

// A step gives a radio a message, or delivers one if it has any.
test "the senders are the waiting radios whose own coins come up" (
  steps: List<(u8, Bool, Coins)>,
  any_odds: Odds,
) {
  var channel = Channel.new(256), crowd = Crowd.new()
  for (radio, delivers, flips) in steps {
    if delivers and channel.queues[radio] > 0 {
      crowd.deliver(edit channel, radio)
    } else {
      crowd.admit(edit channel, radio)
    }

    waiting = List.filled_by(256, number => Radio(number)).filter(r => channel.queues[r] > 0)
    expect crowd.radios[..crowd.size].sorted() == waiting
    for one_in in [any_odds, u32(waiting.size + 1)] {
      lucky = waiting.filter(other => flips.comes_up(other, one_in))
      crowd.flip(flips.key)
      senders = crowd.senders(coins.limit(one_in))
      expect senders.count == lucky.size
      if lucky is [alone] { expect crowd.radios[senders.place] == alone }
    }
  }
}
