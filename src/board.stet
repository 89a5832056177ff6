// Draws the town as lines of text.
import ./town { Place }

const cell_width = 14

pub fn town_map() -> List<Text> {
  var lines = List<Text>()
  for row in Place.all.chunks_by(place => place.row) {
    if not lines.is_empty() { lines.push(map_line(row.map(_ => "|"), ' ')) }
    lines.push(map_line(row.map(place => "{place.title} "), '-'))
  }

  lines
}

// Starts each cell in its own column of the map, with `fill` between them.
fn map_line(cells: [Text], fill: u8) -> Text {
  var line = "  "
  for column, cell in cells {
    line.add(if column == cells.size - 1 { cell } else { cell.pad_end(cell_width - 1, fill) + " " })
  }

  line.trim_end()
}
