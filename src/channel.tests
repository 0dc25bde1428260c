test "a message gets through only when it's alone" {
  var channel = Channel.new(3)
  for radio in [u16(2), 0, 2] { channel.arrive(radio) }

  expect channel.transmit(:nobody) == :empty
  expect channel.transmit(:several) == :collision
  expect channel.queues == [1, 0, 2]

  expect channel.transmit(:one(2)) == :success
  expect channel.queues == [1, 0, 1]
  expect (channel.arrived, channel.delivered, channel.backlog()) == (3, 1, 2)
}

test "a radio waits until its last message is through" {
  var channel = Channel.new(1)
  channel.arrive(0)
  channel.arrive(0)
  expect channel.waiting == [0]

  _ = channel.transmit(:one(0))
  expect channel.waiting == [0]

  _ = channel.transmit(:one(0))
  expect channel.waiting.is_empty()
}
