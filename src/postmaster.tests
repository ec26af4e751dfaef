import ./night

test "an invented night has its full post, and its plan misses nothing" (level: Level, seed: Int) {
  tonight = invent(level, seed)
  expect tonight.letters.map(letter => letter.number) == List.filled_by(level.letters, i => i + 1)

  outcome = night.run(tonight.network.offices, tonight.solution)
  expect outcome.is_won(tonight.letters)
  expect tonight.letters.all(letter => outcome.misses_of(letter).is_empty())
  expect tonight.solution.any(bag => bag.letters.size > 1)
  expect tonight.letters.any(letter => {
    first = outcome.trips.first_where(trip => trip.letters.has(letter)) else panic("it was sent")
    tonight.network.distance(first.ride.to.station, letter.to)
      > tonight.network.distance(letter.from, letter.to)
  })
}

test "a night depends on its number alone" {
  expect invent(:main_line, 11) == invent(:main_line, 11)
  expect invent(:main_line, 11) != invent(:main_line, 12)
}
