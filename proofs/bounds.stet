// However the floats round, what's in a box is between its least and greatest distances.

part of bounds

pub proof fn holds_at_distance(box: Bounds, place: Point, point: Point) {
  require box.holds(place), point.is_finite()

  claim box.least_distance(point) <= (place - point).length() <= box.greatest_distance(point)

  speck = Bounds { west: place.x, south: place.y, east: place.x, north: place.y }
  covers_at_distance(box, speck, point)
}

pub proof fn covers_at_distance(outer: Bounds, inner: Bounds, point: Point) {
  require outer.covers(inner), point.is_finite()

  claim outer.least_distance(point) <= inner.least_distance(point)
  claim inner.greatest_distance(point) <= outer.greatest_distance(point)

  covers_on_axis(outer.west, inner.west, inner.east, outer.east, point.x)
  covers_on_axis(outer.south, inner.south, inner.north, outer.north, point.y)
  root_keeps_order(
    least_square(outer.west, outer.east, point.x),
    least_square(outer.south, outer.north, point.y),
    least_square(inner.west, inner.east, point.x),
    least_square(inner.south, inner.north, point.y),
  )
  root_keeps_order(
    greatest_square(inner.west, inner.east, point.x),
    greatest_square(inner.south, inner.north, point.y),
    greatest_square(outer.west, outer.east, point.x),
    greatest_square(outer.south, outer.north, point.y),
  )
}

proof fn covers_on_axis(lowest: F64, low: F64, high: F64, highest: F64, from: F64) {
  require lowest <= low <= high <= highest, from.is_finite()

  claim 0.0 <= least_square(lowest, highest, from) <= least_square(low, high, from)
  claim 0.0 <= greatest_square(low, high, from) <= greatest_square(lowest, highest, from)

  square_stays_under(0.0, from.clamp(lowest, highest) - from, from.clamp(low, high) - from)
  square_stays_under(lowest - from, low - from, highest - from)
  square_stays_under(lowest - from, high - from, highest - from)
}

proof fn square_stays_under(a: F64, middle: F64, b: F64) {
  require is_between(a, middle, b)

  claim 0.0 <= square(middle) <= max(square(a), square(b))

  square_keeps_order(middle, a)
  square_keeps_order(middle, b)
}

proof fn square_keeps_order(short: F64, long: F64) {
  claim if is_between(0.0, short, long) { 0.0 <= square(short) <= square(long) }

  if is_between(0.0, short, long) and short != 0.0 {
    prove short * short <= short * long
    prove short * long <= long * long
  }
}

proof fn root_keeps_order(low_x: F64, low_y: F64, high_x: F64, high_y: F64) {
  require 0.0 <= low_x <= high_x, 0.0 <= low_y <= high_y

  claim (low_x + low_y).sqrt() <= (high_x + high_y).sqrt()

  prove 0.0 <= low_x + low_y <= high_x + low_y <= high_x + high_y
}
