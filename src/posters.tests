import ./lessons
import ./sample

test "the overview has the map, the trains and the letters" {
  tonight = lessons.lesson(3) else panic("there's a third lesson")
  expect overview(tonight, tonight.network) == """
      Ashby ------ Brook* ----- Crewe
                     |
                   Derby

    Trains (* is a sorting office)
      Lark    22:00 Ashby   22:20 Brook*  22:40 Crewe
      Meteor  22:10 Derby   22:30 Brook*  22:50 Ashby
      Owl     22:35 Crewe   22:55 Brook*  23:15 Derby
      Nomad   22:45 Brook*  23:05 Crewe

    Letters
      1  Ashby to Brook by 22:30
      2  Ashby to Crewe by 23:15
      3  Ashby to Derby by 23:15
      4  Derby to Crewe by 23:30
    """
}

test "neighbors that no train joins have no track" {
  network = sample.network()
  expect map(Network { ..network, services: [network.services[2]] }) == """
      Ashby        Brook        Crewe*
                     |
                   Derby
    """
}

test "late trains are listed in the timetable's order, and not by name" {
  own = (lessons.lesson(3) else panic("there's a third lesson")).network
  network = own
    .with_service(own.service_of(:nomad).late_by(10))
    .with_service(own.service_of(:owl).late_by(1))
  expect late_list(network.late_trains(own)) == """
    Running late
      Owl     1 minute
      Nomad   10 minutes
    """
}
