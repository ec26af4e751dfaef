import random
import ./advice_model { AdviceModel }

test "the bags to scrap are the model's" {
  set_time_limit(120s)
  number = each(1..=90)
  model = AdviceModel.new(advice_model.sample_night(number))
  chart = Chart.new(model.tonight.network, model.tonight.letters)
  var rng = random.new(number)
  for size in [0, 1, 2, 3, 4, 5, 6, 8, 12, 20, 40, 100] {
    for _ in 0..3 {
      plan = model.random_plan(edit rng, size)
      expect bags_to_scrap(chart, plan).map(position => plan[position]) == model.scrapped(plan)
    }
  }
}
