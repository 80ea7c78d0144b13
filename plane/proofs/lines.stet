// Lemmas about points and lines, which hold the algebra that the other proofs need.
import ../geometry { Point }
import ../terms { is_in_line, turn }

pub proof fn one_line_holds_all(points: [Point], from: Point, to: Point) {
  require from != to, every point in points { turn(from, to, point) == 0 }

  claim is_in_line(points)

  prove every a in points {
    every b in points {
      every c in points { turn(a, b, c) == 0 }
    }
  } by {
    three_on_a_line(from, to, a, b, c)
  }
}

pub proof fn three_on_a_line(from: Point, to: Point, a: Point, b: Point, c: Point) {
  require from != to, turn(from, to, a) == 0, turn(from, to, b) == 0, turn(from, to, c) == 0

  claim turn(a, b, c) == 0

  prove turn(a, b, c) * (to.x - from.x)
    == turn(from, to, a) * (c.x - b.x)
      + turn(from, to, b) * (a.x - c.x)
      + turn(from, to, c) * (b.x - a.x)
  prove turn(a, b, c) * (to.y - from.y)
    == turn(from, to, a) * (c.y - b.y)
      + turn(from, to, b) * (a.y - c.y)
      + turn(from, to, c) * (b.y - a.y)
}

// A number that puts the points in the order of `precedes`, or in the opposite order. It's linear,
// so the algebra can treat it as a coordinate in which no two points tie.
pub spec fn rank(point: Point, is_rising: Bool) -> Int {
  number = point.x * (1 << 61) + point.y
  if is_rising { number } else { -number }
}

// Whether `mix` has a sign that a sum of positive multiples of `a` and `b` could have.
pub spec fn blends(mix: Int, a: Int, b: Int) -> Bool {
  (a < 0 or b < 0 or (mix >= 0 and (mix == 0) == (a == 0 and b == 0)))
    and (a > 0 or b > 0 or (mix <= 0 and (mix == 0) == (a == 0 and b == 0)))
}

// Four points that are in order make four triangles, whose turns change sign at most once.
pub proof fn turns_are_in_order(a: Point, b: Point, c: Point, d: Point, is_rising: Bool) {
  require rank(a, is_rising) < rank(b, is_rising) < rank(c, is_rising) < rank(d, is_rising)

  claim blends(turn(a, b, d), turn(a, b, c), turn(a, c, d))
  claim blends(turn(a, b, d), turn(a, b, c), turn(b, c, d))
  claim blends(turn(a, c, d), turn(a, b, c), turn(b, c, d))
  claim blends(turn(a, c, d), turn(a, b, d), turn(b, c, d))

  spec ab = rank(b, is_rising) - rank(a, is_rising)
  spec bc = rank(c, is_rising) - rank(b, is_rising)
  spec cd = rank(d, is_rising) - rank(c, is_rising)
  sum_blends(turn(a, b, d), turn(a, b, c), turn(a, c, d), ab + bc, ab + bc + cd, ab)
  sum_blends(turn(a, c, d), turn(a, b, c), turn(b, c, d), bc, cd, ab + bc)
}

proof fn sum_blends(mix: Int, a: Int, b: Int, of_mix: Int, of_a: Int, of_b: Int) {
  require of_mix > 0, of_a > 0, of_b > 0, mix * of_mix == a * of_a + b * of_b

  claim blends(mix, a, b)
}

// A point is a mean of a triangle's corners, each weighted by the area that's opposite it. So the
// corners' weighted distances from it cancel out.
pub proof fn ranks_balance(a: Point, b: Point, c: Point, point: Point) {
  spec to_a = rank(a, true) - rank(point, true)
  spec to_b = rank(b, true) - rank(point, true)
  spec to_c = rank(c, true) - rank(point, true)

  claim turn(b, c, point) + turn(c, a, point) + turn(a, b, point) == turn(a, b, c)
  claim can_cancel(turn(b, c, point), to_a, turn(c, a, point), to_b, turn(a, b, point), to_c)

  terms_cancel(turn(b, c, point), to_a, turn(c, a, point), to_b, turn(a, b, point), to_c)
}

// Whether three products are all zero, or two of them have opposite signs.
pub spec fn can_cancel(a: Int, of_a: Int, b: Int, of_b: Int, c: Int, of_c: Int) -> Bool {
  (agree(a, of_a) or agree(b, of_b) or agree(c, of_c))
    == (agree(-a, of_a) or agree(-b, of_b) or agree(-c, of_c))
}

spec fn agree(a: Int, b: Int) -> Bool { (a > 0 and b > 0) or (a < 0 and b < 0) }

pub proof fn terms_cancel(a: Int, of_a: Int, b: Int, of_b: Int, c: Int, of_c: Int) {
  require a * of_a + b * of_b + c * of_c == 0

  claim can_cancel(a, of_a, b, of_b, c, of_c)
}
