import ./protocol

// Sends packets numbered from 0 to 199, and returns their numbers in the order that they arrive.
fn carry_numbers(edit network: Network) -> List<Size> {
  for number in 0..200 {
    payload: protocol.Payload = :results_received(number)
    network.send(Packet { sender: :publisher, receiver: :coordinator, payload }, 0)
  }

  var numbers = List<Size>()
  for now in 1..=network.faults.max_delay {
    for packet in network.arrivals(now) {
      if packet.payload is :results_received(number) { numbers.push(number) }
    }
  }

  numbers
}

test "a perfect network delivers everything in order" {
  var network = Network(Faults {}, 1)
  expect carry_numbers(edit network) == List.filled_by(200, number => Size(number))
}

test "a faulty network loses, repeats and reorders, and says how often" {
  var network = Network(Faults { max_delay: 9, loss: 20, repeats: 20 }, 1)
  numbers = carry_numbers(edit network)
  Traffic { sent, lost, repeated } = network.traffic
  expect sent == 200 and lost > 0 and repeated > 0
  expect Set.of(numbers).size == sent - lost and numbers.size == sent - lost + repeated
  expect not numbers.is_sorted()
}
