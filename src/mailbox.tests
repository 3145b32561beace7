import ./fixtures { first_batch }

test "a message gets across, and then both ends fall silent" {
  var sender = Mailbox(:source(0)), receiver = Mailbox(:worker(0))
  sender.enter(1)
  sender.send(:worker(0), :watermark(10))
  for packet in sender.flush(0, 5) { receiver.receive(packet.sender, packet.payload) }
  for packet in receiver.flush(1, 5) { sender.receive(packet.sender, packet.payload) }

  expect receiver.pop(:source(0)) == :watermark(10)
  expect sender.flush(10, 5) == [] and receiver.flush(10, 5) == []
}

test "a new epoch voids what's waiting and what's still on its way" {
  var mailbox = Mailbox(:worker(0))
  mailbox.receive(:source(0), first_batch(1, [:watermark(10)]))
  mailbox.receive(:source(1), first_batch(2, [:watermark(20)]))
  mailbox.receive(:source(0), first_batch(1, [:watermark(10)]))
  expect mailbox.pop(:source(0)) is none
  expect mailbox.pop(:source(1)) == :watermark(20)
}

test "after a crash, a node only reports it until the next epoch" {
  var mailbox = Mailbox(:worker(0))
  mailbox.receive(:source(0), first_batch(1, [:watermark(10)]))
  mailbox.crash()
  mailbox.receive(:source(0), first_batch(1, [:watermark(10)]))
  expect mailbox.pop(:source(0)) is none
  expect mailbox.flush(5, 5).map(packet => packet.payload) == [:lost_memory(1)]

  mailbox.receive(:source(0), first_batch(2, [:watermark(20)]))
  expect mailbox.pop(:source(0)) == :watermark(20)
  expect mailbox.flush(10, 5).map(packet => packet.payload) == [:messages_received(2, 1)]
}
