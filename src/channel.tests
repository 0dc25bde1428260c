test "a delivery takes one message, from its own radio's queue" {
  var channel = Channel.new(3)
  for radio in [u16(2), 0, 2] { _ = channel.arrive(radio) }
  expect channel.queues == [1, 0, 2]

  _ = channel.deliver(2)
  expect channel.queues == [1, 0, 1]
  expect (channel.arrived, channel.delivered, channel.backlog()) == (3, 1, 2)
}

test "a radio waits from its first message until its last is through" {
  var channel = Channel.new(1)
  expect channel.arrive(0)
  expect not channel.arrive(0)
  expect not channel.deliver(0)
  expect channel.deliver(0)
}
