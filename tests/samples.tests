// Paths that the tests share.
import linref { Point }

pub fn points(pairs: [(Int, Int)]) -> List<Point> { pairs.map(((x, y)) => Point(F64(x), F64(y))) }

// Runs 10 east, and then turns left to run 10 north.
pub fn elbow() -> List<Point> { points([(0, 0), (10, 0), (10, 10)]) }
