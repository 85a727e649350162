fn scouted(number: Number) -> Puzzle { scout(:numbered(number)) else panic("the scouts gave up") }

test "the scouts' words really get the cracker home, in every kitchen" {
  set_time_limit(300s)
  for number in 1..=last_number {
    found = scouted(number)
    var delivery = Delivery(found.kitchen())
    for word in found.route.words() { delivery.play(word) }
    expect delivery.is_home() and delivery.hauls.size == found.par()
    expect 4 <= found.par() <= 18
  }
}

test "a number always gives the same kitchen, and a plan that comes round again has a new crew" {
  expect scouted(1) == scouted(1)
  expect scouted(17).kitchen().things == scouted(1).kitchen().things
  expect scouted(17).kitchen().crew != scouted(1).kitchen().crew
}
