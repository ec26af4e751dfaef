import ./game { Game }
import ./lessons
import ./night
import ./routes_model

test "an invented night has its full post, and its plan misses nothing" (level: Level, seed: Int) {
  tonight = invent(level, seed)
  expect tonight.letters.map(letter => letter.number) == List.filled_by(level.letters, i => i + 1)

  outcome = night.run(tonight.network.offices, tonight.solution)
  expect outcome.is_won(tonight.letters)
  expect tonight.letters.all(letter => outcome.misses_of(letter).is_empty())
  expect tonight.solution.any(bag => bag.letters.size > 1)
  expect tonight.letters.any(letter => {
    first = outcome.trips.first_where(trip => trip.letters.has(letter)) else panic("it was sent")
    tonight.network.distance(first.ride.to.station, letter.to)
      > tonight.network.distance(letter.from, letter.to)
  })
}

fn expect_no_easy_win(tonight: Puzzle) {
  expect routes_model.can_win(tonight, :no_handicap)
  expect not routes_model.can_win(tonight, :never_sets_off_away)
  expect not routes_model.can_win(tonight, :never_shares_a_bag)
}

test "no invented night is won without a wrong way, or without a shared bag" (
  level: Level,
  seed: Int,
) {
  set_time_limit(120s)
  expect_no_easy_win(invent(level, seed))
}

test "an invented night has no easy win even if a letter doubles back" {
  set_time_limit(120s)
  expect_no_easy_win(invent(:main_line, 20))
  for number in [70, 123, 198, 303] { expect_no_easy_win(invent(:christmas, number)) }
}

test "each of the first invented nights needs a wrong way and a shared bag" {
  set_time_limit(120s)
  tonight = Game.new(each(lessons.count + 1..=500)).tonight
  expect not routes_model.can_win(tonight, each(:never_sets_off_away, :never_shares_a_bag))
}

test "a night depends on its number alone" {
  expect invent(:main_line, 11) == invent(:main_line, 11)
  expect invent(:main_line, 11) != invent(:main_line, 12)
}
