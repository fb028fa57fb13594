test "two lines of releases run side by side until they meet" {
  spots =
    place(["a", "x", "b", "y", "c"], [("a", "b"), ("x", "y"), ("b", "c"), ("y", "c"), ("a", "c")])
  expect spots.map((_, it) => (it.column, it.row)) == [(0, 0), (0, 1), (1, 0), (1, 1), (2, 0)]
}

test "an arrow joins the facing sides of its boxes, and goes around any between them" {
  (first, second, third) =
    (Spot { column: 0, row: 0 }, Spot { column: 1, row: 0 }, Spot { column: 2, row: 0 })
  expect arrow(first, second) == "M156,48 C184,48 184,48 212,48"
  expect waypoints(second, first) == [(212, 62), (156, 62)]
  expect waypoints(first, third) == [(156, 48), (212, 8), (344, 8), (400, 48)]
}

type Node = Int where 0 <= it < 5

test "no two boxes overlap, and no upgrade stays in one column" (edges: List<(Node, Node)>) {
  upgrades = edges.map(((a, b)) => ("{a}", "{b}"))
  spots = place(["0", "1", "2", "3", "4"], upgrades)
  expect Set.of(spots.values()).size == 5
  expect upgrades.all(((a, b)) => a == b or spots[a].column != spots[b].column)
}
