// What the player is shown before a run: the map, the timetable and the letters.
import ./clock
import ./puzzle { Puzzle }
import ./railway { Letter, Network, Service, Station, Train }

const name_width = 6
const column_width = 13

pub fn overview(tonight: Puzzle, own_timetable: Network) -> Text {
  var parts: List<Text> = [map(tonight.network), timetable(tonight.network)]
  late = tonight.network.late_trains(own_timetable)
  if not late.is_empty() { parts.push(late_list(late)) }
  parts.push(letter_list(tonight.letters))
  parts.join("\n\n")
}

fn map(network: Network) -> Text {
  last_column = network.sites.map(site => site.column).max() else panic("a network has stations")
  last_row = network.sites.map(site => site.row).max() else panic("a network has stations")
  var lines = List<Text>()
  for row in 0..=Int(last_row) {
    var stations = "  ", below = "  "
    for column in 0..=Int(last_column) {
      here = station_at(network, column, row)
      name = here.map(station => starred(network, station)) else ""
      goes_east = has_track(network, here, station_at(network, column + 1, row))
      goes_south = has_track(network, here, station_at(network, column, row + 1))
      stations.add(
        if goes_east {
          "{name} ".pad_end(column_width - 1, '-') + " "
        } else {
          name.pad_end(column_width)
        }
      )
      below.add((if goes_south { "  |" } else { "" }).pad_end(column_width))
    }

    lines.push(stations.trim_end())
    if row < last_row { lines.push(below.trim_end()) }
  }

  lines.join("\n")
}

fn station_at(network: Network, column: Int, row: Int) -> Station? {
  network.sites.first_where(site => site.column == column and site.row == row)?.station
}

// There's track wherever a train runs straight from one station to the other.
fn has_track(network: Network, one: Station?, other: Station?) -> Bool {
  for service in network.services {
    for index in 1..service.passes.size {
      from = service.passes[index - 1].station
      to = service.passes[index].station
      if (from == one and to == other) or (from == other and to == one) { return true }
    }
  }

  false
}

fn starred(network: Network, station: Station) -> Text {
  if network.offices.has(station) { "{station.title}*" } else { station.title }
}

fn timetable(network: Network) -> Text {
  heading = if network.offices.is_empty() { "Trains" } else { "Trains (* is a sorting office)" }
  "{heading}\n" + network.services.map(service => timetable_row(network, service)).join("\n")
}

fn timetable_row(network: Network, service: Service) -> Text {
  passes = service.passes.map(pass => {
    "{clock.format(pass.time)} {starred(network, pass.station).pad_end(name_width)}"
  })

  "  {service.train.title.pad_end(name_width)}  {passes.join("  ").trim_end()}"
}

fn late_list(late: [(Train, Int)]) -> Text {
  rows = late.map(((train, minutes)) => {
    "  {train.title.pad_end(name_width)}  {minutes.with_noun("minute", "minutes")}"
  })

  "Running late\n{rows.join("\n")}"
}

// Lists the trains through one station in order of time, which shows the connections there.
pub fn board(network: Network, station: Station) -> Text {
  rows = network.services.filter_map(service => {
    index = try service.passes.find_where(pass => pass.station == station)
    (service.passes[index].time, board_row(network, service, index))
  })

  lines = rows.sorted().map(((time, row)) => "  {clock.format(time)} {row}")
  "Trains through {starred(network, station)}\n{lines.join("\n")}"
}

fn board_row(network: Network, service: Service, index: Size) -> Text {
  names = service.passes.map(pass => starred(network, pass.station))
  from = if index == 0 { "starts here" } else { "from {names[index - 1]}" }
  onward = if index == names.size - 1 { "ends here" } else { "for {names[index + 1..].join(", ")}" }
  "{service.train.title.pad_end(name_width)}  {from.pad_end(11)}  {onward}"
}

fn letter_list(letters: [Letter]) -> Text {
  "Letters\n" + letters.map(letter => "  {letter.number}  {address(letter)}").join("\n")
}

pub fn address(letter: Letter) -> Text {
  "{letter.from.title} to {letter.to.title} by {clock.format(letter.due)}"
}
