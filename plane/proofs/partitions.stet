// Lemmas about a list that's shared out among some parts.
import ../terms { is_partition }

pub proof fn parts_share_the_whole<T: Exact>(parts: [List<T>], whole: [T]) {
  require is_partition(parts, whole)

  claim parts.size <= whole.size
  claim every part in parts {
    not part.is_empty() and every item in part { whole.has(item) }
  }

  claim every item in whole {
    any part in parts { part.has(item) }
  }

  claim if whole.all_distinct(item => item) { are_apart(parts) }

  joined_parts(parts)
}

// Whether no item is in two of the parts, or twice in one.
pub spec fn are_apart<T: Exact>(parts: [List<T>]) -> Bool {
  (every part in parts { part.all_distinct(item => item) }) and every j in 0..parts.size {
    every i in 0..j {
      every item in parts[i] { not parts[j].has(item) }
    }
  }
}

proof fn joined_parts<T: Exact>(parts: [List<T>]) {
  spec joined = parts.flat_map(part => part)

  claim if every part in parts { not part.is_empty() } { parts.size <= joined.size }
  claim every part in parts {
    every item in part { joined.has(item) }
  }

  claim every item in joined {
    any part in parts { part.has(item) }
  }

  claim if joined.all_distinct(item => item) { are_apart(parts) }

  if parts.last() is some(last) {
    spec rest = parts[..parts.size - 1]
    joined_parts(rest)
  }
}

pub proof fn pieces_add_up<T: Exact, U: Exact>(list: [T], piece: fn(T) -> List<U>, item: U) {
  claim list.flat_map(piece).count_of(item) == list.sum(each => piece(each).count_of(item))

  if not list.is_empty() { pieces_add_up(list[..list.size - 1], piece, item) }
}
