// Draws the valley. Each village shows when it rings noon, inside its leader's marks and in
// brackets if it's under a pact. Each road shows its trade, with a double line if both ends agree.
import ./board { Board }
import ./leaders { seated_at }
import ./survey { plot }
import ./valley { Road, VillageId, village_count }

const label_width = 9
const column_width = 8
const row_height = 4

type Canvas { lines: List<List<u8>> }

fn Canvas.write(edit self, x: Int, y: Int, text: Str) {
  edit line = @lines[y]
  line.grow_to(x + text.size, ' ')
  for offset, byte in text.bytes { line[x + offset] = byte }
}

fn Canvas.text(self) -> Text { @lines.map(line => line.trim_end().utf8_lossy()).join("\n") }

pub fn draw(board: Board) -> Text {
  // The last row has no roads below it.
  var canvas = Canvas { lines: List.filled(survey.rows * row_height - 2, List<u8>()) }
  for road in board.land.roads { draw_road(edit canvas, board, road) }
  for village in 0..village_count { draw_village(edit canvas, board, village) }
  canvas.text()
}

// The top left corner of a village's label.
fn corner(village: VillageId) -> (Int, Int) {
  (plot(village).column * column_width, plot(village).row * row_height)
}

fn draw_village(edit canvas: Canvas, board: Board, village: VillageId) {
  bell = board.clocks.bells[village]
  mark = seated_at(bell.standard)?.mark else ' '
  name = board.land.villages[village].name
  label: Text = if seated_at(village) is none { name } else { name.upper_ascii() }
  noon = board.land.noon(bell.standard)
  (x, y) = corner(village)
  canvas.write(x, y, centered(label, mark))
  canvas.write(x, y + 1, centered(if bell.has_pact { "[{noon}]" } else { noon }, mark))
}

fn centered(text: Str, fill: u8) -> Text {
  text.pad_start((label_width + text.size) / 2, fill).pad_end(label_width, fill)
}

// A surveyed road runs east or south.
fn draw_road(edit canvas: Canvas, board: Board, road: Road) {
  agrees = board.clocks.bells[road.from].standard == board.clocks.bells[road.to].standard
  (x, y) = corner(road.from)
  (to_x, to_y) = corner(road.to)
  if to_y == y {
    stroke = if agrees { "===" } else { " - " }
    canvas.write(x + label_width, y, "{stroke}{road.trade}{stroke}")
  } else if to_x > x {
    canvas.write(x + label_width - 2, y + 2, if agrees { `\\` } else { `\` })
    canvas.write(x + label_width, y + 3, "{road.trade}")
  } else {
    canvas.write(x, y + 2, if agrees { "//" } else { " /" })
    canvas.write(x - 1, y + 3, "{road.trade}")
  }
}
