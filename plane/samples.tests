// Inputs that several files of tests share.
import ./geometry { Coordinate, Edge, Point }

// On so small a grid, points often coincide, line up or tie.
pub type Small = Int where -5 <= it <= 5

pub data Cell { x: Small, y: Small }

pub fn Cell.point(self) -> Point { Point { x: @x, y: @y } }

pub fn at(x: Coordinate, y: Coordinate) -> Point { Point { x, y } }

pub fn edge(from: Point, to: Point) -> Edge { Edge { from, to } }
