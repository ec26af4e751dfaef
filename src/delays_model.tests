// A plain model of late trains. It calls none of the code that moves a train or a bag.
import ./game { Game }
import ./orders
import ./railway { Bag, Network, Pass, Service, Train }

// The timetable that the rules call for, given each train's latest delay.
pub fn timetable(own: Network, delays: Map<Train, Int>) -> Network {
  var network = copy own
  network.services = own.services.map(each => {
    late = delays.get(each.train) else 0
    passes = each.passes.map(pass => Pass { station: pass.station, time: pass.time + late })
    Service { train: each.train, passes }
  })

  network
}

// What `show` should print between the trains and the letters.
pub fn late_list(own: Network, delays: Map<Train, Int>) -> Text {
  var rows = ""
  for each in own.services {
    match delays.get(each.train) else 0 {
      0 => {}
      1 => rows.add("  {each.train.title.pad_end(8)}1 minute\n")
      minutes => rows.add("  {each.train.title.pad_end(8)}{minutes} minutes\n")
    }
  }

  if rows.is_empty() { "" } else { "Running late\n{rows}\n" }
}

// What the plan's orders would make if they were typed with this timetable.
pub fn plan_typed_on(game: Game, network: Network) -> List<Bag> {
  game.plan.map(bag => {
    words = orders.split_words(orders.format_bag(bag))
    orders.parse_bag(network, game.tonight.letters, bag.label, words)
  })
}
