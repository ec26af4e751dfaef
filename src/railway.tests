import ./sample

test "a ride takes its times from the timetable" {
  ride = sample.network().ride(:owl, :crewe, :derby)
  expect ride.from == Pass { station: :crewe, time: clock.at(23, 50) }
  expect ride.to == Pass { station: :derby, time: clock.at(0, 30) }
  expect ride.hung_at() == clock.at(23, 40)
}

test "there's no ride that the timetable doesn't have" {
  network = sample.network()
  expect network.ride(:swift, :ashby, :brook) fails :not_running(:swift)
  expect network.ride(:lark, :derby, :brook) fails :not_passing(:lark, :derby)
  expect network.ride(:lark, :ashby, :derby) fails :not_passing(:lark, :derby)
  expect network.ride(:lark, :crewe, :ashby) fails :wrong_order(:lark, :crewe, :ashby)
  expect network.ride(:lark, :brook, :brook) fails :wrong_order(:lark, :brook, :brook)
}

test "trains five minutes apart share a hook, and trains ten minutes apart don't" {
  network = sample.network()
  first = network.ride(:lark, :brook, :crewe)
  second = network.ride(:meteor, :brook, :ashby)
  expect first.shares_hook_with(second) and second.shares_hook_with(first)
  expect not first.shares_hook_with(network.ride(:nomad, :brook, :derby))
}

test "every station and train has an initial of its own" {
  initials = Station.all.map(each => each.title[0]) + Train.all.map(each => each.title[0])
  expect Set.of(initials).size == initials.size
}

expect [0, 25, 26, 27, 701, 702].map(n => bag_label(n)) == ["A", "Z", "AA", "AB", "ZZ", "AAA"]

test "distance counts steps along rows and columns" {
  network = sample.network()
  expect [Station.ashby, :brook, :crewe, :derby].map(to => network.distance(:crewe, to))
    == [2, 1, 0, 2]
}
