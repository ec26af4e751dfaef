// Long sittings of random bags and delays, whose replies are compared with the slow models.
import random { Rng }
import ./advice
import ./advice_model { AdviceModel }
import ./delays_model
import ./game { Game }
import ./night_model { World }
import ./orders
import ./railway { Bag, Train }
import ./routes_model
import ./typing {
  FollowedHint, enter, follow_hint, follow_hints_to_a_win, is_won, order, order_at_random, said,
}

test "run and at say what the model does, when the postmaster's plan is meddled with" {
  var game = Game.new(each(1..=30)), rng = random.new(game.number * 10 + each(0..10))
  for bag in copy game.tonight.solution {
    if rng.chance(0.1) { order_at_random(edit game, edit rng) }
    order(edit game, bag)
  }

  // A plan with a bag scrapped has labels that aren't its positions.
  if rng.chance(0.5) {
    enter(edit game, ["scrap {game.plan[rng.below(game.plan.size)].label}"])
  }

  run_beside_model(edit game, edit rng)
}

test "from any plan, check and hint agree with the model at each step, and the hints win" {
  set_time_limit(120s)
  var game = Game.new(each(1..=40)), rng = random.new(game.number)
  model = AdviceModel.new(game.tonight)
  for size in [0, 1, 2, 4, 8, 100] {
    enter(edit game, ["clear"])
    for bag in model.random_plan(edit rng, size) {
      if rng.chance(0.1) { order_at_random(edit game, edit rng) }
      order(edit game, bag)
    }

    follow_hints_beside(edit game, model)
  }
}

test "from any start, the postmaster keeps to one finish for as long as his hints are followed" {
  set_time_limit(120s)
  var game = Game.new(each(1..=300)), rng = random.new(game.number)
  for size in 0..3 {
    enter(edit game, ["clear"])
    for _ in 0..size {
      services = copy game.tonight.network.services
      enter(edit game, ["delay {services[rng.below(services.size)].train.name} {5 * rng.below(4)}"])
      letter = game.tonight.letters[rng.below(game.tonight.letters.size)]
      ways = routes_model.ways_alone(game.tonight.network, letter)
      bag = Bag { label: "", letters: [letter], rides: ways[rng.below(ways.size)][0] }
      order(edit game, bag)
    }

    var first = finish_in_mind(game)
    while not is_won(game) {
      // There's none yet if he begins by scrapping bags.
      if first is none { first = finish_in_mind(game) }
      expect finish_in_mind(game) == first
      _ = follow_hint(edit game)
    }
  }
}

test "random delays are refused only if the model has no win, and all commands go by the rest" {
  set_time_limit(120s)
  var game = Game.new(each(1..=40)), rng = random.new(game.number), delays = Map<Train, Int>()
  own = copy game.tonight
  for _ in 0..12 {
    // Each delay meets a winning plan, which often has a stray bag too.
    _ = follow_hints_to_a_win(edit game)
    if rng.chance(0.5) { order_at_random(edit game, edit rng) }
    before = copy game

    train = own.network.services[rng.below(own.network.services.size)].train
    var wanted = copy delays
    wanted[train] = rng.below([1, 6, 16, 61][rng.below(4)])
    network = delays_model.timetable(own.network, wanted)
    reply = said(edit game, "delay {train.name} {wanted[train]}")
    if routes_model.every_win(network, own.letters).is_empty() {
      expect reply.starts_with("No plan could win the night") and game == before
      expect reply.contains("delay none") == (wanted[train] == 0)
      continue
    }

    delays = wanted
    expect reply.starts_with("The {train.title} is running")
    expect game.tonight.network == network and game.tonight.letters == own.letters

    expect game.plan == delays_model.plan_typed_on(before, network)

    late_list = delays_model.late_list(own.network, delays)
    expect said(edit game, "show").contains("\n\n{late_list}Letters\n")
    expect said(edit game, "show").contains("Running late") == (network != own.network)

    // One line goes back from here.
    var back = copy game
    expect said(edit back, "delay none") == "Every train is running on time."
    expect back.tonight == own and back.plan == delays_model.plan_typed_on(game, own.network)

    run_beside_model(edit game, edit rng)
    follow_hints_beside(edit game, AdviceModel.new(game.tonight))
  }
}

// Compares `run`, and `at` at random times, with the model of the night.
fn run_beside_model(edit game: Game, edit rng: Rng) {
  network = copy game.tonight.network
  letters = copy game.tonight.letters
  var world = World.new(network.offices, network.services, letters, game.plan)
  for now in 0..24 * 60 {
    world.tick(now)
    if rng.chance(0.02) {
      expect said(edit game, "at {night_model.hour(now)}") == world.snapshot(now)
    }
  }

  (journeys, some(verdict)) =
    said(edit game, "run").cut_text("\n\n") else panic("a run has a verdict")
  expect journeys == world.journeys()
  on_time = letters.count(letter => world.is_on_time(letter))
  if on_time == letters.size {
    expect verdict.starts_with("Every letter is on time! You used {game.plan.size} bag")
  } else {
    expect verdict == "On time: {on_time} of {letters.size}. Change the plan, and run it again."
  }
}

// Does what the hints say until the night is won, and compares each reply with the model's.
fn follow_hints_beside(edit game: Game, model: AdviceModel) {
  while not is_won(game) {
    before = copy game.plan
    finishes = model.best_finishes(before)
    lost = model.scrapped(before).map(bag => bag.label)
    checked = said(edit game, "check")
    FollowedHint { first, line, .. } = follow_hint(edit game)
    if finishes.first() is some(finish) {
      expect checked == "Your plan can still win, with {finish.size} bags in all."
      expect first.contains("\nAsk again")
      expect finishes.any(each => advice_model.line_towards(before, each) == line)
    } else {
      bags = if lost.size == 1 { "1 bag" } else { "{lost.size} bags" }
      expect checked == "Your plan has gone wrong. The postmaster would scrap {bags}."
      expect line == "scrap {lost.join(" ")}" and first == "The postmaster would say: {line}"
    }

    expect game.plan != before
  }

  for command in ["check", "hint"] {
    expect said(edit game, command) == "Your plan needs no help. Type \"run\"."
  }

  expect said(edit game, "run").contains("the postmaster used {model.best_finishes([])[0].size}.\n")
}

// The finish that the postmaster has in mind, as its bags' orders in alphabetical order.
fn finish_in_mind(game: Game) -> List<Text>? {
  :can_win(finish) = advice.advise(game.tonight, game.plan) else return none
  finish.map(bag => orders.format_bag(bag)).sorted()
}
