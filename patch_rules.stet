// The terms in which the two calls for patches claim how the items are shared out. In each, `kept`
// has every patch's members.
import ./division { divide }
import ./plane/geometry { Edge, Point }
import ./plane/terms { is_too_long, precedes }
import ./rules { placed }

// Whether each item is a stray or is in just one patch, in the order given. Items at one position
// stay together.
pub spec fn is_shared_out<T: Exact>(
  items: [T],
  kept: [List<T>],
  strays: [T],
  position: fn(T) -> (Int, Int),
) -> Bool {
  opaque

  (every members in kept {
    identical(members, items.filter(item => is_taken(position(item), members, position)))
  })
    and identical(strays, items.filter(item => not any members in kept {
      is_taken(position(item), members, position)
    }))
    and every later in 0..kept.size {
      every earlier in 0..later {
        every member in kept[earlier] { not is_taken(position(member), kept[later], position) }
      }
    }
}

// Whether one of the members is at this spot.
pub spec fn is_taken<T: Exact>(
  spot: (Int, Int),
  members: [T],
  position: fn(T) -> (Int, Int),
) -> Bool {
  any member in members { position(member) == spot }
}

// Whether the patches with more members come first, and of equal ones, that with the lowest point.
pub spec fn is_largest_first<T: Exact>(kept: [List<T>], position: fn(T) -> (Int, Int)) -> Bool {
  opaque

  every later in 0..kept.size {
    every earlier in 0..later {
      kept[earlier].size > kept[later].size
        or (kept[earlier].size == kept[later].size and any lowest in kept[earlier] {
          every member in kept[later] {
            precedes(placed(position(lowest)), placed(position(member)))
          }
        })
    }
  }
}

// Whether a patch has every item that's within the gap of a member.
pub spec fn keeps_neighbors<T: Exact>(
  members: [T],
  items: [T],
  gap: Int,
  position: fn(T) -> (Int, Int),
) -> Bool {
  opaque

  every member in members {
    every item in items {
      if is_near(position(member), position(item), gap) {
        is_taken(position(item), members, position)
      }
    }
  }
}

// How many items are within the gap of this one, counting itself.
pub spec fn crowd<T: Exact>(center: T, items: [T], gap: Int, position: fn(T) -> (Int, Int)) -> Int {
  opaque

  items.count(item => is_near(position(center), position(item), gap))
}

pub spec fn is_near(a: (Int, Int), b: (Int, Int), gap: Int) -> Bool {
  not is_too_long(Edge { from: placed(a), to: placed(b) }, gap)
}

// Many divisions would keep the rules above. The terms below say which one the package gives, so
// that two calls can be compared. Unlike those above, they have to refer to its code.

// Whether these are the members and the strays that the items, the gap and the least count give.
pub spec fn is_division_of<T: Exact>(
  kept: [List<T>],
  strays: [T],
  items: [T],
  gap: Int,
  least_count: Int,
  position: fn(T) -> (Int, Int),
) -> Bool {
  opaque

  any points: List<Point> {
    points == items.map(item => placed(position(item)))
      and divide(points, gap, least_count) returns _
      and are_picked(kept, items, divide(points, gap, least_count).kept)
      and is_picked(strays, items, divide(points, gap, least_count).strays)
  }
}

// Whether `picked` has the list's item at each of the indexes, in turn.
pub spec fn is_picked<T: Exact>(picked: [T], list: [T], indexes: [Int]) -> Bool {
  picked.size == indexes.size and every at in 0..indexes.size {
    0 <= indexes[at] < list.size and identical(picked[at], list[indexes[at]])
  }
}

pub spec fn are_picked<T: Exact>(parts: [List<T>], list: [T], indexes: [List<Int>]) -> Bool {
  parts.size == indexes.size
    and every at in 0..indexes.size { is_picked(parts[at], list, indexes[at]) }
}
