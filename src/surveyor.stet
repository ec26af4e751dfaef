// Lays out a random network: lines that cross on a small grid, and trains that run along them.
import random { Rng }
import ./clock
import ./railway { Network, Pass, Service, Site, Station, Train }

const columns = 4
const rows = 3
const first_departure = clock.at(21, 0)

pub data Extent { stations: Size, offices: Size, lines: Size, trains: Size }

// A row and a column, in that order so that cells sort as they're read.
type Cell = (Int, Int)

pub fn survey(edit rng: Rng, extent: Extent) -> Network {
  (cells, lines) = lay_lines(edit rng, extent)
  top = cells[0].0
  left = cells.map(cell => cell.1).min() else panic("a network has stations")
  sites = List.filled_by(cells.size, index => {
    Site {
      station: Station.all[index],
      column: u8(cells[index].1 - left),
      row: u8(cells[index].0 - top),
    }
  })

  station_at = Map.of_pairs(List.filled_by(cells.size, index => (cells[index], Station.all[index])))
  runs = schedule(edit rng, lines.map(line => line.map(cell => station_at[cell])), extent.trains)
  Network {
    sites,
    offices: rng.sample(sites.map(site => site.station), extent.offices),
    services: List.filled_by(runs.size, index => Service {
      train: Train.all[index],
      passes: runs[index],
    }),
  }
}

// Returns the stations' cells in reading order, and the lines. Each line starts from an earlier
// one, so they're all connected.
fn lay_lines(edit rng: Rng, extent: Extent) -> (List<Cell>, List<List<Cell>>) {
  loop {
    var cells: List<Cell> = [(rng.below(rows), rng.below(columns))], lines = List<List<Cell>>()
    for _ in 0..extent.lines {
      line = wander(edit rng, cells[rng.below(cells.size)], rng.between(4, 5))
      if line.size < 3 or line.all(cell => cells.has(cell)) { break }
      for cell in line { cells.push_unique(cell) }
      lines.push(line)
    }

    if cells.size == extent.stations and lines.size == extent.lines {
      return (cells.sorted(), lines)
    }
  }
}

// Grows a line from either end, until it's long enough or that end is boxed in.
fn wander(edit rng: Rng, start: Cell, length: Int) -> List<Cell> {
  var line: List<Cell> = [start]
  while line.size < length {
    if rng.chance(0.5) { line.reverse() }
    (row, column) = line[line.size - 1]
    neighbors = [(row - 1, column), (row + 1, column), (row, column - 1), (row, column + 1)]
    free =
      neighbors.filter(cell => 0 <= cell.0 < rows and 0 <= cell.1 < columns and not line.has(cell))
    next = rng.choice(free) else break
    line.push(next)
  }

  line
}

// The lines take turns to get a train, and each train runs the opposite way to its line's last.
// Returns the runs in the order that they start.
fn schedule(edit rng: Rng, lines: [List<Station>], trains: Size) -> List<List<Pass>> {
  var runs = List<List<Pass>>()
  for index in 0..trains {
    line = lines[index % lines.size]
    stations = if index / lines.size % 2 == 0 { copy line } else { line.reversed() }
    start = first_departure + 5 * rng.below(42)
    pace = 15 + 5 * rng.below(3)
    runs.push(List.filled_by(stations.size, step => Pass {
      station: stations[step],
      time: start + pace * step,
    }))
  }

  runs.sorted_by(passes => passes[0].time)
}
