// Lemmas about points and lines, which hold the algebra that the other proofs need.
import ../geometry { Point }
import ../terms { is_in_line, turn }

pub proof fn one_line_holds_all(points: [Point], from: Point, to: Point) {
  require from != to, every point in points { turn(from, to, point) == 0 }

  claim is_in_line(points)

  prove every a in points {
    every b in points {
      every c in points { turn(a, b, c) == 0 }
    }
  } by {
    three_on_a_line(from, to, a, b, c)
  }
}

proof fn three_on_a_line(from: Point, to: Point, a: Point, b: Point, c: Point) {
  require from != to, turn(from, to, a) == 0, turn(from, to, b) == 0, turn(from, to, c) == 0

  claim turn(a, b, c) == 0

  prove turn(a, b, c) * (to.x - from.x)
    == turn(from, to, a) * (c.x - b.x)
      + turn(from, to, b) * (a.x - c.x)
      + turn(from, to, c) * (b.x - a.x)
  prove turn(a, b, c) * (to.y - from.y)
    == turn(from, to, a) * (c.y - b.y)
      + turn(from, to, b) * (a.y - c.y)
      + turn(from, to, c) * (b.y - a.y)
}
