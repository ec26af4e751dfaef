import random
import ./advice_model { AdviceModel }

test "a best finish is one of the model's, and there's none only if the model has none" {
  set_time_limit(120s)
  number = each(1..=90)
  model = AdviceModel.new(advice_model.sample_night(number))
  chart = Chart.new(model.tonight.network, model.tonight.letters)
  var rng = random.new(number)
  for round in 0..40 {
    plan = model.random_plan(edit rng, round % 8)
    expected = model.best_finishes(plan)
    finish = best_finish(chart, plan) else {
      expect expected.is_empty()
      continue
    }

    expect finish[..plan.size].map(bag => (bag.label, bag.rides))
      == plan.map(bag => (bag.label, bag.rides))
    expect expected.any(win => {
      win.size == finish.size
        and win.all(full => finish.any(bag => Bag { ..bag, label: "" } == full))
    })
  }
}
