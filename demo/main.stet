// A bus runs out along a road, around a block and back along the same road. Coordinates are in
// meters, and the timetable's measures are in kilometers.
import linref { Mark, Point, Route }

fn bus_route() -> Route {
  vertices = [
    Point(0.0, 0.0),
    Point(1000.0, 0.0),
    Point(1400.0, 0.0),
    Point(1400.0, 300.0),
    Point(1000.0, 0.0),
    Point(0.0, 0.0),
  ]

  Route(vertices, [
    Mark(:vertex(0), 0.0),
    Mark(:point(Point(1410.0, 100.0)), 1.6),
    Mark(:vertex(5), 3.3),
  ])
}

fn describe(point: Point) -> Text { "({point.x.to_fixed(0)}, {point.y.to_fixed(0)})" }

fn main() {
  route = bus_route()
  Console.print(
    "A sign 5 m to the right at km 0.8 stands at {describe(route.point_at(0.8, -5.0))}."
  )
  Console.print("From km 1.2 to km 2.1: {route.slice(1.2, 2.1).map(describe).join(" ")}")

  shelter = Point(600.0, 8.0)
  for pass in route.locate(shelter) {
    side = if pass.offset > 0.0 { "left" } else { "right" }
    Console.print(
      "The shelter is {pass.offset.abs()} m to the {side} at km {pass.measure.to_fixed(2)}."
    )
  }

  // The third fix is behind the second, and the last is by the shelter again.
  fixes = [Point(200.0, 3.0), shelter, Point(580.0, -4.0), Point(1395.0, 250.0), shelter]
  for at in route.locate_series(fixes) {
    done = (30.0 * at.distance / route.length()).round().to_int(0, 30) else panic("off the route")
    Console.print("[{"#".repeat(done).pad_end(30)}] km {at.measure.to_fixed(2)}")
  }
}
