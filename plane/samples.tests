// Points and edges for the tests of the geometry.
import /tests/inputs { Small }
import ./geometry { Coordinate, Edge, Point }

pub data Cell { x: Small, y: Small }

pub fn Cell.point(self) -> Point { Point { x: @x, y: @y } }

// Every point that a Cell can be at.
pub fn all_cells() -> List<Point> { List.filled_by(13 * 13, i => at(i / 13 - 6, i % 13 - 6)) }

pub fn at(x: Coordinate, y: Coordinate) -> Point { Point { x, y } }

pub fn edge(from: Point, to: Point) -> Edge { Edge { from, to } }
