test "the network drops and repeats about the share that it's told to, and counts them" {
  var network = Network.new(Conditions { seed: 1, drop: 30, repeat: 50 })
  var copies = [0, 0, 0]
  for _ in 0..10_000 { copies[network.carry().size] += 1 }

  expect network.traffic == Traffic { sent: 10_000, dropped: copies[0], repeated: copies[2] }
  expect 2800 < copies[0] < 3200 and 3300 < copies[2] < 3700
}

test "a perfect network delivers each message once" (seed: Int) {
  var network = Network.new(Conditions { seed, drop: 0, repeat: 0 })
  for _ in 0..100 { expect network.carry() is [delay] and 1 <= delay <= 20 }
}

test "a repeat can take up to a second, far longer than the message did" {
  var network = Network.new(Conditions { seed: 1, drop: 0, repeat: 100 })
  delays = List.filled_by(10_000, _ => network.carry()[1])
  expect delays.min() == 1 and delays.max() == 1000
}
