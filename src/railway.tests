import ./sample

test "a ride takes its times from the timetable" {
  ride = sample.network().ride(:owl, :crewe, :derby)
  expect ride.from == Pass { station: :crewe, time: clock.at(23, 50) }
  expect ride.to == Pass { station: :derby, time: clock.at(0, 30) }
  expect ride.hung_at() == clock.at(23, 40)
}

test "there's no ride that the timetable doesn't have" {
  network = sample.network()
  expect network.ride(:swift, :ashby, :brook) fails :not_running(:swift)
  expect network.ride(:lark, :derby, :brook) fails :not_passing(:lark, :derby)
  expect network.ride(:lark, :ashby, :derby) fails :not_passing(:lark, :derby)
  expect network.ride(:lark, :crewe, :ashby) fails :wrong_order(:lark, :crewe, :ashby)
  expect network.ride(:lark, :brook, :brook) fails :wrong_order(:lark, :brook, :brook)
}

test "trains five minutes apart share a hook, and trains ten minutes apart don't" {
  network = sample.network()
  first = network.ride(:lark, :brook, :crewe)
  second = network.ride(:meteor, :brook, :ashby)
  expect first.shares_hook_with(second) and second.shares_hook_with(first)
  expect not first.shares_hook_with(network.ride(:nomad, :brook, :derby))
}

test "every station and train has an initial of its own" {
  initials = Station.all.map(each => each.title[0]) + Train.all.map(each => each.title[0])
  expect Set.of(initials).size == initials.size
}

expect [0, 25, 26, 27, 701, 702].map(n => bag_label(n)) == ["A", "Z", "AA", "AB", "ZZ", "AAA"]

test "distance counts steps along rows and columns" {
  network = sample.network()
  expect [Station.ashby, :brook, :crewe, :derby].map(to => network.distance(:crewe, to))
    == [2, 1, 0, 2]
}

test "a late train keeps its place in the timetable, and may run past midnight" {
  network = sample.network()
  var expected = copy network
  expected.services[0] = service(:lark, [(:ashby, 23, 41), (:brook, 0, 1), (:crewe, 0, 21)])
  expect network.with_service(network.service_of(:lark).late_by(41)) == expected
  expect network.service_of(:swift) fails :not_running(:swift)
}

test "a bag takes its late train's new times, even if it then misses its next train" {
  network = sample.network()
  late = network.with_service(network.service_of(:lark).late_by(60))
  bag = sample.bag("A", [1, 2], :ashby, [(:lark, :crewe), (:owl, :derby)])
  first = service(:lark, [(:ashby, 0, 0), (:crewe, 0, 40)]).rides()[0]
  expect bag.retimed(late) == Bag { ..bag, rides: [first, bag.rides[1]] }
  expect bag.retimed(late).retimed(network) == bag
}
