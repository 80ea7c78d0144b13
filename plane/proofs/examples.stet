// The terms, tried on shapes whose answers can be seen by eye. A term that was true of every shape,
// or of none, would leave the claims proved and empty.
import ../geometry { Edge, Notch, Point }
import ../terms { Weights, encloses, is_simple, is_stuck, shoelace, sides }
import ./edges { meeting_touches }

const southwest = Point { x: 0, y: 0 }
const southeast = Point { x: 4, y: 0 }
const northeast = Point { x: 4, y: 4 }
const northwest = Point { x: 0, y: 4 }
const square: List<Point> = [southwest, southeast, northeast, northwest]
const floor = Edge { from: southwest, to: southeast }

pub proof fn a_bow_tie_is_not_simple() {
  spec bow_tie = [southwest, northeast, southeast, northwest]

  claim not is_simple(bow_tie)

  meeting_touches(sides(bow_tie)[0], sides(bow_tie)[2], Weights {
    a_from: 1,
    a_to: 1,
    b_from: 1,
    b_to: 1,
  })
}

pub proof fn a_pinched_square_is_not_simple() {
  spec pinched = [southwest, southeast, northeast, Point { x: 1, y: 0 }, northwest]

  claim not is_simple(pinched)

  meeting_touches(sides(pinched)[0], sides(pinched)[3], Weights {
    a_from: 3,
    a_to: 1,
    b_from: 4,
    b_to: 0,
  })
}

pub proof fn a_square_has_its_area_and_its_inside(point: Point) {
  claim shoelace(square) == 32
  claim if 0 < point.x < 4 and 0 < point.y < 4 { encloses(square, [point]) }
  claim if not (0 <= point.x <= 4 and 0 <= point.y <= 4) { not encloses(square, [point]) }

  square_has_four_sides()
}

pub proof fn a_floor_with_a_point_above_it_is_not_stuck() {
  spec notch = Notch { base: floor, tip: Point { x: 2, y: 1 } }
  spec points = square + [notch.tip]

  claim not is_stuck(floor, square, points)
}

proof fn square_has_four_sides() {
  claim sides(square) == [
    floor,
    Edge { from: southeast, to: northeast },
    Edge { from: northeast, to: northwest },
    Edge { from: northwest, to: southwest },
  ]
}
