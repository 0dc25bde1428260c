// A crowd's senders, which it finds by place, are the ideal ones, which go by radio.
part of crowd

pub proof fn Crowd.is_listing(self) {
  require @is_sound()
  claim listing.are_distinct(@radios[..@size])
  claim every radio in 0..max_radios {
    @has(radio) == any place in 0..@size { @radios[place] == radio }
  }

  claim every place in 0..@size {
    @has(@radios[place])
      and @place_of(@radios[place]) == place
      and @salts[place] == coins.salt(@radios[place])
  }
}

pub proof fn Crowd.has_lucky_salts(self, queues: [Int], key: u32, limit: u32) {
  require @lists(queues)
  claim sieve.lucky(@salts[..@size], key, limit) == ideal.senders(retrying(queues, key, limit))

  by_place = @salts[..@size].map(salt => coins.flip(key, salt) <= limit)

  listing.counts_agree(@radios[..@size], by_place, retrying(queues, key, limit))
}

pub proof fn Crowd.finds_senders(self, senders: Senders, queues: [Int], key: u32, limit: u32) {
  require @lists(queues) and @has_flipped(key) and @has_senders(senders, limit)
  claim senders.count == ideal.senders(retrying(queues, key, limit)) and senders.count <= @size
  claim if senders.count == 1 {
    senders.place < @size and retrying(queues, key, limit).get(@radios[senders.place]) == true
  }

  by_place = @flips[..@size].map(flip => flip <= limit)
  prove every place in 0..@size { flip_of(key, @radios[place]) == @flips[place] }
  listing.counts_agree(@radios[..@size], by_place, retrying(queues, key, limit))
}
