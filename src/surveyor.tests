test "trains run between neighbors on the map, and serve every station" (seed: Int) {
  var rng = random.new(seed)
  network = survey(edit rng, Extent { stations: 8, offices: 2, lines: 3, trains: 9 })
  expect network.sites.size == 8 and network.offices.size == 2 and network.services.size == 9
  expect network.sites.all(
    site => network.services.any(each => each.pass_at(site.station) is not none)
  )
  for service in network.services {
    for index in 1..service.passes.size {
      expect network.distance(service.passes[index - 1].station, service.passes[index].station) == 1
    }
  }
}
