// The rules in NOTES.md that are about sharing items out, as `patches` claims them. In each, `kept`
// has every patch's members.
import ./plane/geometry { Edge }
import ./plane/terms { is_too_long, precedes }
import ./rules { placed }

// Whether each item is a stray or is in just one patch, in the order given. Items at one position
// stay together.
pub spec fn is_shared_out<T: Exact>(
  items: [T],
  kept: [List<T>],
  strays: [T],
  position: fn(T) -> (Int, Int),
) -> Bool {
  opaque

  (every members in kept {
    identical(members, items.filter(item => is_taken(position(item), members, position)))
  })
    and identical(strays, items.filter(item => not any members in kept {
      is_taken(position(item), members, position)
    }))
    and every later in 0..kept.size {
      every earlier in 0..later {
        every member in kept[earlier] { not is_taken(position(member), kept[later], position) }
      }
    }
}

// Whether one of the members is at this spot.
pub spec fn is_taken<T: Exact>(
  spot: (Int, Int),
  members: [T],
  position: fn(T) -> (Int, Int),
) -> Bool {
  any member in members { position(member) == spot }
}

// Whether the patches with more members come first, and of equal ones, that with the lowest point.
pub spec fn is_largest_first<T: Exact>(kept: [List<T>], position: fn(T) -> (Int, Int)) -> Bool {
  opaque

  every later in 0..kept.size {
    every earlier in 0..later {
      kept[earlier].size > kept[later].size
        or (kept[earlier].size == kept[later].size and any lowest in kept[earlier] {
          every member in kept[later] {
            precedes(placed(position(lowest)), placed(position(member)))
          }
        })
    }
  }
}

// Whether a patch has every item that's within the gap of a member.
pub spec fn keeps_neighbors<T: Exact>(
  members: [T],
  items: [T],
  gap: Int,
  position: fn(T) -> (Int, Int),
) -> Bool {
  opaque

  every member in members {
    every item in items {
      if is_near(position(member), position(item), gap) {
        is_taken(position(item), members, position)
      }
    }
  }
}

// How many items are within the gap of this one, counting itself.
pub spec fn crowd<T: Exact>(center: T, items: [T], gap: Int, position: fn(T) -> (Int, Int)) -> Int {
  opaque

  items.count(item => is_near(position(center), position(item), gap))
}

pub spec fn is_near(a: (Int, Int), b: (Int, Int), gap: Int) -> Bool {
  not is_too_long(Edge { from: placed(a), to: placed(b) }, gap)
}
