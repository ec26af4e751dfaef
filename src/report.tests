import ./sample { bag }

fn told(number: Int, plan: [Bag]) -> Text {
  journey(night.run(sample.network().offices, plan), plan, sample.letter(number))
}

test "a journey by way of a sorting office" {
  plan = [bag("A", [1, 2], :ashby, [(:lark, :crewe)]), bag("B", [1], :crewe, [(:owl, :brook)])]
  expect told(1, plan) == """
    Letter 1, Ashby to Brook by 00:10: on time
      23:00 Ashby, in bag A on the Lark
      23:40 Crewe, sorted
      23:50 Crewe, in bag B on the Owl
      00:10 Brook, delivered
    """
}

test "a letter that's late, and one that never left" {
  expect told(3, [bag("A", [3], :brook, [(:owl, :derby)])]) == """
    Letter 3, Brook to Derby by 00:00: LATE by 30 minutes
      00:10 Brook, in bag A on the Owl
      00:30 Derby, delivered
    """
  expect told(1, []) == "Letter 1, Ashby to Brook by 00:10: NOT DELIVERED, waiting at Ashby"
}

test "a bag that lands too late for its next train" {
  expect told(1, [bag("A", [1], :ashby, [(:lark, :crewe), (:pilot, :brook)])]) == """
    Letter 1, Ashby to Brook by 00:10: NOT DELIVERED, sealed in bag A at Crewe
      23:00 Ashby, in bag A on the Lark
      23:40 Crewe, relayed
      23:45 MISSED the Pilot at Crewe (bag A):
            it was due on the hook at 23:35, and landed at 23:40
    """
}

test "a letter that's sealed in another bag" {
  plan = [bag("A", [1, 2], :ashby, [(:lark, :brook)]), bag("B", [2], :brook, [(:nomad, :derby)])]
  expect told(2, plan) == """
    Letter 2, Ashby to Crewe by 23:40: NOT DELIVERED, sealed in bag A at Brook
      23:00 Ashby, in bag A on the Lark
      23:20 Brook, left sealed, as there's no sorting office
      23:30 MISSED the Nomad at Brook (bag B):
            at 23:20 the letter was sealed in bag A at Brook
    """
}

test "a hook that's taken" {
  plan = [bag("A", [1], :ashby, [(:lark, :brook)]), bag("B", [2], :ashby, [(:lark, :crewe)])]
  expect told(2, plan) == """
    Letter 2, Ashby to Crewe by 23:40: NOT DELIVERED, waiting at Ashby
      23:00 MISSED the Lark at Ashby (bag B):
            bag A was on the hook at 22:50
    """
}

test "a drop that's taken" {
  plan = [bag("A", [3], :brook, [(:lark, :crewe)]), bag("B", [2], :ashby, [(:lark, :crewe)])]
  expect told(3, plan) == """
    Letter 3, Brook to Derby by 00:00: NOT DELIVERED, in bag A on the Lark
      23:20 Brook, in bag A on the Lark
      23:40 MISSED the drop at Crewe: bag B had the net
    """
}
