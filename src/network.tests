test "a blocked link carries nothing one way, and a host always reaches itself" {
  var wires = Network.healthy(Timing {}), rng = random.new(1)
  wires.block(0, 1)
  wires.cut(2, 2)
  expect wires.delays(0, 1, edit rng).is_empty() and wires.delays(1, 0, edit rng).size == 1
  expect wires.is_open(2, 2) and wires.delays(2, 2, edit rng) == [0]
}

test "a lossy network drops, repeats and delays messages" {
  wires = Network { max_delay: 5000, loss: 30 }
  var rng = random.new(1)
  sent = List.filled_by(1000, _ => wires.delays(0, 1, edit rng))
  expect 250 < sent.count(delays => delays.is_empty()) < 350
  expect sent.any(delays => delays.size == 2)
  expect sent.all(delays => delays.all(delay => 0 <= delay <= 5000))
}
