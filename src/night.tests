import ./sample { bag, letter }

fn run_sample(plan: [Bag]) -> Night { run(sample.network().offices, plan) }

fn Night.causes(self, number: Int) -> List<Cause> {
  @misses_of(letter(number)).map(miss => miss.cause)
}

test "a sorting office delivers its own letters, and sends the others on" {
  night = run_sample([
    bag("A", [1], :crewe, [(:owl, :brook)]),
    bag("B", [1, 2], :ashby, [(:lark, :crewe)]),
    bag("C", [3], :brook, [(:nomad, :derby)]),
  ])
  expect night.delivered_at(letter(1)) == clock.at(0, 10)
  expect night.delivered_at(letter(2)) == clock.at(23, 40)
  expect night.is_won(sample.letters())
  expect night.place_of(letter(1), clock.at(22, 49)) == :loose(:ashby)
  expect night.place_of(letter(1), clock.at(22, 50)) == :on_hook(1, :ashby)
  expect night.place_of(letter(1), clock.at(23, 0)) == :aboard(1, :lark)
  expect night.place_of(letter(1), clock.at(23, 40)) == :on_hook(0, :crewe)
  expect night.place_of(letter(1), clock.at(0, 10)) == :delivered(clock.at(0, 10))
}

test "an empty plan delivers nothing" { expect not run_sample([]).is_won(sample.letters()) }

test "a mixed bag stays sealed where there's no sorting office" {
  night = run_sample([
    bag("A", [1, 2], :ashby, [(:lark, :brook)]),
    bag("B", [2], :brook, [(:nomad, :derby)]),
  ])
  expect night.trips.map(trip => trip.ending) == [:left_sealed]
  expect night.delivered_at(letter(1)) is none and night.causes(2) == [:not_ready]
}

test "a bag that lands five minutes before its next train misses it, and is reported once" {
  night = run_sample([bag("A", [1], :ashby, [(:lark, :crewe), (:pilot, :brook), (:owl, :derby)])])
  expect night.causes(1) == [:not_ready]
  expect night.place_of(letter(1), clock.at(6, 0)) == :sealed(0, :crewe)
}

test "a bag can't take a train that went by before it set off" {
  night = run_sample([bag("A", [3], :brook, [(:pilot, :ashby), (:lark, :crewe)])])
  expect night.trips.size == 1 and night.causes(3) == [:not_ready]
}

test "a letter that two bags list goes in the first to be hung, whatever the order of the plan" {
  night = run_sample([
    bag("A", [3], :brook, [(:nomad, :derby)]),
    bag("B", [1, 2], :ashby, [(:lark, :crewe)]),
    bag("C", [3], :brook, [(:meteor, :ashby)]),
  ])
  expect night.trips.map(trip => trip.bag) == [1, 2] and night.causes(3) == [:not_ready]
}

test "of two bags for one train, the second finds the hook taken" {
  night =
    run_sample([bag("A", [1], :ashby, [(:lark, :brook)]), bag("B", [2], :ashby, [(:lark, :crewe)])])
  expect night.is_on_time(letter(1)) and night.causes(2) == [:hook_taken(0)]
  expect night.place_of(letter(2), clock.at(6, 0)) == :loose(:ashby)
}

test "a train drops the bag that it snatched first, and keeps the other" {
  night =
    run_sample([bag("A", [3], :brook, [(:lark, :crewe)]), bag("B", [2], :ashby, [(:lark, :crewe)])])
  expect night.is_on_time(letter(2))
  expect night.place_of(letter(3), clock.at(6, 0)) == :aboard(0, :lark)
}

test "a late letter is delivered, but isn't on time" {
  night = run_sample([bag("A", [3], :brook, [(:owl, :derby)])])
  expect night.delivered_at(letter(3)) == clock.at(0, 30) and not night.is_on_time(letter(3))
}

test "a stranded bag doesn't skip ahead to a later ride from the same station" {
  night = run_sample([
    bag("A", [1], :ashby, [(:lark, :brook), (:meteor, :ashby), (:lark, :brook), (:nomad, :derby)]),
  ])
  expect night.place_of(letter(1), clock.at(6, 0)) == :sealed(0, :brook)
}

test "a bag keeps all of its letters between trains, even at their address or a sorting office" {
  night = run_sample([
    bag("A", [1, 2], :ashby, [(:lark, :crewe), (:owl, :derby)]),
    bag("B", [1], :crewe, [(:owl, :brook)]),
  ])
  expect night.trips.map(trip => trip.letters.size) == [2, 2] and night.causes(1) == [:not_ready]
  expect night.place_of(letter(each(1, 2)), clock.at(6, 0)) == :sealed(0, :derby)
}

test "a letter that a sorting office has delivered can't be bagged again" {
  night =
    run_sample([bag("A", [2], :ashby, [(:lark, :crewe)]), bag("B", [2], :crewe, [(:owl, :derby)])])
  expect night.is_on_time(letter(2)) and night.causes(2) == [:not_ready]
}
