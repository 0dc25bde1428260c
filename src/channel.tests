test "a delivery takes one message, from its own radio's queue" {
  var channel = Channel.new(3)
  for radio in [u16(2), 0, 2] { _ = channel.arrive(radio) }
  expect channel.queues == [1, 0, 2]

  _ = channel.deliver(2)
  expect channel.queues == [1, 0, 1]
  expect (channel.arrived, channel.delivered, channel.backlog()) == (3, 1, 2)
}

test "a radio waits from its first message until its last is through" {
  var channel = Channel.new(1)
  expect channel.arrive(0)
  expect not channel.arrive(0)
  expect not channel.deliver(0)
  expect channel.deliver(0)
}

test "a radio's leftovers go before its scored messages, and don't hold up another radio's" {
  var channel = Channel.new(2)
  for radio in [u16(0), 0, 1] { _ = channel.arrive(radio) }
  _ = channel.deliver(1)
  channel.end_warm_up()
  expect channel.scored() == Account { arrived: 0, delivered: 0, backlog: 0 }

  for radio in [u16(0), 1] { _ = channel.arrive(radio) }
  _ = channel.deliver(1)
  expect channel.scored() == Account { arrived: 2, delivered: 1, backlog: 1 }

  for _ in 0..2 { _ = channel.deliver(0) }
  expect channel.scored() == Account { arrived: 2, delivered: 1, backlog: 1 }

  expect channel.deliver(0)
  expect channel.scored() == Account { arrived: 2, delivered: 2, backlog: 0 }
}
