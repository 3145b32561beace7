test "a batch is sent again until it's acknowledged" {
  var outbox = Outbox.new<Int>()
  outbox.push(7)
  expect outbox.next_batch(0, 5) == Batch { first: 0, messages: [7] }

  outbox.push(8)
  expect outbox.next_batch(4, 5) is none
  expect outbox.next_batch(5, 5) == Batch { first: 0, messages: [7, 8] }

  outbox.acknowledge(1)
  expect outbox.next_batch(6, 5) == Batch { first: 1, messages: [8] }

  outbox.acknowledge(2)
  expect outbox.next_batch(99, 5) is none
}

test "a full inbox holds back its acknowledgment" {
  var inbox = Inbox.new<Int>()
  inbox.accept(Batch { first: 0, messages: List.filled(capacity, 7) })
  expect inbox.next_acknowledgment() is none
  expect inbox.pop() == 7
  expect inbox.next_acknowledgment() == capacity
  expect inbox.next_acknowledgment() is none
}

// The proof covers only the calls that return, so this looks for a panic.
test "no order of packets breaks a link" (steps: List<Step>) { expect keeps_order(steps) }
