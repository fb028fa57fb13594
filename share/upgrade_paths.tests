import graph

fn from_a(upgrades: [Upgrade]) -> List<Text> {
  all(["a"], upgrades).map(path => path.stops.join(""))
}

expect from_a([]) == ["a"]
expect from_a([("b", "a")]) == ["a"]
expect from_a([("c", "d"), ("b", "c"), ("a", "b")]) == ["a", "ab", "abc", "abcd"]
expect from_a([("a", "b"), ("b", "c"), ("a", "c")]) == ["a", "ab", "ac"]
expect from_a([("a", "b"), ("b", "a"), ("b", "c")]) == ["a", "ab", "abc"]

type Node = Int where 0 <= it < 6

test "each release that's reached gets one path, and it's a shortest one" (
  edges: List<(Node, Node)>,
) {
  network =
    graph.Network.from_edges(6, edges.map(((a, b)) => (Int(a), Int(b)))) else panic("too large")
  expected = network.shortest_paths([0], List.filled(edges.size, u32(1)))
  paths = all(["0"], edges.map(((a, b)) => ("{a}", "{b}")))
  for node in 0..6 {
    lengths = paths.filter(path => path.to == "{node}").map(path => path.stops.size - 1)
    expect lengths.size <= 1 and lengths.first() == expected.cost(node)
  }
}
