// Works out where the upgrade map's boxes and arrows go.
import ../../share/upgrade_paths { Upgrade }

pub const box_width = 132
pub const box_height = 48
const column_gap = 56
const row_gap = 32
const margin = 24

pub data Spot { column: Int, row: Int }

pub fn Spot.left(self) -> Int { margin + @column * (box_width + column_gap) }
pub fn Spot.top(self) -> Int { margin + @row * (box_height + row_gap) }

// Each release goes to the right of the earlier ones that it's joined to, and level with the
// nearest of those if there's room.
pub fn place(releases: [Text], upgrades: [Upgrade]) -> Map<Text, Spot> {
  var spots = Map<Text, Spot>()
  for id in releases {
    neighbors = spots.keys().filter(it => upgrades.has((it, id)) or upgrades.has((id, it)))
    nearest = neighbors.map(it => spots[it]).min_by(it => (-it.column, it.row))
    var spot = Spot { column: (nearest?.column else -1) + 1, row: nearest?.row else 0 }
    while spots.any((_, taken) => taken == spot) { spot.row += 1 }
    spots[id] = spot
  }

  spots
}

// The width and the height of the whole drawing.
pub fn size(spots: [Spot]) -> (Int, Int) {
  (left, top) = (spots.map(it => it.left()).max(), spots.map(it => it.top()).max())
  ((left else 0) + box_width + margin, (top else 0) + box_height + margin)
}

// The points that an arrow goes through. One that skips a column runs between two rows, so that it
// never passes behind a box. One that points left runs lower, to keep clear of its opposite.
fn waypoints(from: Spot, to: Spot) -> List<(Int, Int)> {
  is_rightward = from.column < to.column
  (start_x, end_x) = if is_rightward {
    (from.left() + box_width, to.left())
  } else {
    (from.left(), to.left() + box_width)
  }

  level = box_height / 2 + if is_rightward { 0 } else { 14 }
  start = (start_x, from.top() + level)
  end = (end_x, to.top() + level)
  if (to.column - from.column).abs() == 1 { return [start, end] }

  bend = if is_rightward { column_gap } else { -column_gap }
  passes_above = if from.row == to.row { is_rightward } else { from.row < to.row }
  lane = to.top() + if passes_above { -row_gap / 2 } else { box_height + row_gap / 2 }
  [start, (start_x + bend, lane), (end_x - bend, lane), end]
}

// An SVG path that's level at each of its waypoints.
pub fn arrow(from: Spot, to: Spot) -> Text {
  points = waypoints(from, to)
  var path: Text = "M{points[0].0},{points[0].1}"
  for i in 1..points.size {
    ((last_x, last_y), (x, y)) = (points[i - 1], points[i])
    middle = (last_x + x) / 2
    path.add(" C{middle},{last_y} {middle},{y} {x},{y}")
  }

  path
}
