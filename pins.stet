// A caller's `position` may give a different answer each time, as one that blurs a site does. So a
// call that needs positions more than once pins each item to its first answer, and works on the
// pins. A function that asks more than once takes a `pure fn`, so it can't be handed the caller's.
part of concave

data Pin<T: Owned> { item: T, spot: (Int, Int) }

fn pin_all<T: Owned + Copy>(items: [T], position: fn(T) -> (Int, Int)) -> List<Pin<T>> {
  claim are_pins_of(result, items, position)

  items.map(item => Pin { item, spot: position(item) })
}

fn unpin_all<T: Owned + Copy>(pins: [Pin<T>]) -> List<T> { pins.map(pin => pin.item) }
