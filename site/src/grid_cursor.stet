// Moving about the grid with the keys. Its headings are stops too, as if they were a row and a
// column of their own.
import ./grid { Pick }
import ./releases { Upgrade }

// Returns every stop, with each row's and each column's in order. `upgrades` go row by row.
pub fn stops_among(upgrades: [Upgrade]) -> List<Pick> {
  columns = Set.of(upgrades.map(it => it.to)).keys().map(to => Pick { to })
  rows = Set.of(upgrades.map(it => it.from)).keys().map(from => Pick { from })
  columns + rows + upgrades.map(it => Pick { from: it.from, to: it.to })
}

// Returns where a key leads, or none if it isn't one of the grid's. At an edge, the cursor stays.
pub fn after_key(stops: [Pick], here: Pick, key: Str) -> Pick? {
  row = stops.filter(it => it.from == here.from)
  column = stops.filter(it => it.to == here.to)
  match key {
    "ArrowLeft" => neighbor(row, here, -1)
    "ArrowRight" => neighbor(row, here, 1)
    "ArrowUp" => neighbor(column, here, -1)
    "ArrowDown" => neighbor(column, here, 1)
    "Home" => row.first()
    "End" => row.last()
    else => none
  }
}

fn neighbor(stops: [Pick], here: Pick, step: Int) -> Pick? {
  stops.get(try stops.find(here) + step) else here
}
