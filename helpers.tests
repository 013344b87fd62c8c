import ./geometry { Point }

pub fn point(x: F64, y: F64) -> Point { Point { x, y } }

pub fn line(pairs: [(F64, F64)]) -> List<Point> { pairs.map(((x, y)) => Point { x, y }) }

pub fn is_near(a: Point, b: Point) -> Bool { (a.x - b.x).hypot(a.y - b.y) <= 1e-6 }
