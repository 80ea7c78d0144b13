// Outlines a grid that's too large for the model, and panics if the outline is wrong.
import ./harness { outline }

const side = 1000

fn main() {
  grid = List.filled_by(side * side, i => (i % side, i / side))
  found = outline(grid, 0)
  ring = found.boundary
  var twice_area = 0
  for i, (x, y) in ring {
    (next_x, next_y) = ring[(i + 1) % ring.size]
    twice_area += x * next_y - next_x * y
  }

  // By Pick's theorem, this is twice the area of a simple polygon that holds just the grid's
  // points, and has a corner at each of those that are on it.
  expected = 2 * grid.size - ring.size - 2
  if twice_area != expected { panic("the boundary doesn't hold just the grid") }
  if found.twice_area != expected { panic("the area isn't the boundary's") }
  if Set.of(ring).size != ring.size { panic("a corner is repeated") }
  if found.digs.size != ring.size - 4 * (side - 1) { panic("the digs don't match the corners") }
  if found.stuck.size != ring.size { panic("every edge is too long, so each should be stuck") }
  if ring.size < grid.size / 2 { panic("most of the points should have been dug to") }
  Console.print("{grid.size} points, {found.digs.size} digs")
}
