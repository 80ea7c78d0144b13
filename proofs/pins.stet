// Why what's true of the pins is true of their items.
part of concave

spec fn are_pins_of<T: Owned + Copy>(
  pins: [Pin<T>],
  items: [T],
  position: fn(T) -> (Int, Int),
) -> Bool {
  identical(pins.map(pin => pin.item), items)
    and every pin in pins { pin.spot == position(pin.item) }
}

// Whether `pinned` has the pins of the division's members and strays, and those are in range.
spec fn is_pinning_of<T: Owned + Copy>(
  pinned: Division<Pin<T>>,
  division: Division<T>,
  position: fn(T) -> (Int, Int),
) -> Bool {
  pinned.kept.size == division.kept.size
    and (every at in 0..pinned.kept.size {
      are_pins_of(pinned.kept[at], division.kept[at], position)
    })
    and (every pins in pinned.kept {
      every pin in pins { is_in_range(pin.spot) }
    })
    and every pin in pinned.strays { is_in_range(pin.spot) }
}

spec fn is_unpinned<T: Owned + Copy>(found: Outline<T>, pinned: Outline<Pin<T>>) -> Bool {
  found.shape == pinned.shape
    and identical(found.boundary, pinned.boundary.map(pin => pin.item))
    and identical(found.digs, pinned.digs.map(dig => Dig {
      from: dig.from.item,
      through: dig.through.item,
      to: dig.to.item,
    }))
    and identical(found.stuck, pinned.stuck.map(edge => Edge {
      from: edge.from.item,
      to: edge.to.item,
    }))
    and found.twice_area == pinned.twice_area
}

proof fn unpinned_outline_is_right<T: Owned + Copy>(
  found: Outline<T>,
  pinned: Outline<Pin<T>>,
  items: [T],
  pins: [Pin<T>],
  max_edge: Int,
  position: fn(T) -> (Int, Int),
) {
  require are_pins_of(pins, items, position), is_unpinned(found, pinned)
  require is_right_for_items(pinned, pins, max_edge, pin => pin.spot)

  claim is_right_for_items(found, items, max_edge, position)
  claim items.map(item => placed(position(item))) == pins.map(pin => placed(pin.spot))

  prove items.map(item => placed(position(item))) == pins.map(pin => placed(pin.spot))
  prove all_items(
    pinned,
    pin => pin.spot == position(pin.item) and is_first_there(items, pin.item, position),
  )

  spec drawn = figure(pinned, pin => placed(pin.spot))
  prove figure(found, item => placed(position(item))).corners == drawn.corners
  prove figure(found, item => placed(position(item))).digs == drawn.digs
  prove figure(found, item => placed(position(item))).stuck == drawn.stuck
}

proof fn unpinned_division_is_sorted_out<T: Owned + Copy>(
  division: Division<T>,
  pinned: Division<Pin<T>>,
  items: [T],
  pins: [Pin<T>],
  lowest: Labels,
  least_count: Int,
  position: fn(T) -> (Int, Int),
) {
  require are_pins_of(pins, items, position),
    pinned.is_sorted_out(pins, lowest, least_count, pin => pin.spot)
  require division.kept.size == pinned.kept.size, division.labels == pinned.labels
  require every at in 0..pinned.kept.size {
    identical(division.kept[at], pinned.kept[at].map(pin => pin.item))
  }

  require identical(division.strays, pinned.strays.map(pin => pin.item))

  claim division.is_sorted_out(items, lowest, least_count, position)
  claim if every pin in pins { is_in_range(pin.spot) } { is_pinning_of(pinned, division, position) }

  prove every label: Point {
    identical(
      with_label(pins, label, lowest, pin => pin.spot).map(pin => pin.item),
      with_label(items, label, lowest, position),
    )
  } by {
    filters_agree(
      pins,
      pin => label_at(lowest, pin.spot) == label,
      item => label_at(lowest, position(item)) == label,
    )
  }

  filters_agree(
    pins,
    pin => is_rare(pin, pins, lowest, least_count, other => other.spot),
    item => is_rare(item, items, lowest, least_count, position),
  )
}

proof fn filters_agree<T: Owned + Copy>(
  pins: [Pin<T>],
  keeps_pin: fn(Pin<T>) -> Bool,
  keeps: fn(T) -> Bool,
) {
  require every pin in pins { keeps_pin(pin) == keeps(pin.item) }

  claim identical(
    pins.filter(keeps_pin).map(pin => pin.item),
    pins.map(pin => pin.item).filter(keeps),
  )

  if not pins.is_empty() { filters_agree(pins[..pins.size - 1], keeps_pin, keeps) }
}
