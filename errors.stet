// The reasons that the package refuses its input. Every index counts from 0.

// Why a path couldn't be made.
pub type RouteError =
  // A coordinate of this vertex is NaN, or beyond ±1e100.
  | bad_vertex(Int)
  // There aren't two different vertices.
  | no_length
  // This mark's place isn't on the path, or its measure is NaN or too large to work with.
  | bad_mark(Int)
  // This mark isn't farther along than the one before it, or doesn't have a greater measure.
  | mark_out_of_order(Int)
  // Several passes are equally near this mark's point, and more than one of them keeps the marks in
  // order. Give its place as a vertex or a distance instead.
  | ambiguous_mark(Int)

RouteError is Shown {
  fn text(self) -> Text {
    match self {
      :bad_vertex(index) => "vertex {index} needs coordinates within ±1e100"
      :no_length => "a path needs at least two different vertices"
      :bad_mark(index) => "mark {index} needs a place on the path and a usable measure"
      :mark_out_of_order(index) => "mark {index} doesn't come after the one before it"
      :ambiguous_mark(index) => "mark {index} could be on more than one pass of the path"
    }
  }
}

// Why a path couldn't answer a question.
pub type QueryError =
  // This measure or distance is before the path's start, after its end, or NaN.
  | off_path(F64)
  // The offset is NaN, or beyond ±1e100.
  | bad_offset
  // The slice would end before it starts.
  | backward
  // A coordinate of this point is NaN, or beyond ±1e100. A lone point is number 0.
  | bad_point(Int)
  // This point of a series is so far away that the others couldn't be placed closest. A coordinate
  // can be at most 100,000 times the route's length, plus twice the route's largest coordinate.
  | too_far(Int)
  // The tolerance is negative or NaN.
  | bad_tolerance

QueryError is Shown {
  fn text(self) -> Text {
    match self {
      :off_path(value) => "{value} isn't between the path's start and its end"
      :bad_offset => "an offset has to be within ±1e100"
      :backward => "a slice can't end before it starts"
      :bad_point(index) => "point {index} needs coordinates within ±1e100"
      :too_far(index) => "point {index} is too far from the path to be part of a series"
      :bad_tolerance => "a tolerance has to be 0 or more"
    }
  }
}

// Why a slice couldn't be taken as a section.
pub type SectionError =
  // The two measures are equal, or their places are only rounding apart.
  | no_length

SectionError is Shown {
  fn text(self) -> Text { "the section has no length" }
}

// Why a trip couldn't be followed.
pub type TripError =
  // A coordinate of this fix is NaN, or beyond ±1e100.
  | bad_point(Int)
  // This fix's time is NaN, or beyond ±1e100.
  | bad_time(Int)
  // This fix's time is earlier than that of the fix before it, or for fix 0, of the known start.
  | time_out_of_order(Int)
  // The top speed isn't above 0 and at most 1e100.
  | bad_speed
  // The reach isn't above 0 and at most 1e100.
  | bad_reach
  // The known start's time is NaN, or beyond ±1e100.
  | bad_start_time
  // The known start has this measure, which is before the path's start, after its end, or NaN.
  | start_off_path(F64)

TripError is Shown {
  fn text(self) -> Text {
    match self {
      :bad_point(index) => "fix {index} needs coordinates within ±1e100"
      :bad_time(index) => "fix {index} needs a time within ±1e100"
      :time_out_of_order(0) => "fix 0 is earlier than the known start"
      :time_out_of_order(index) => "fix {index} is earlier than the one before it"
      :bad_speed => "a top speed has to be above 0 and at most 1e100"
      :bad_reach => "a reach has to be above 0 and at most 1e100"
      :bad_start_time => "the known start needs a time within ±1e100"
      :start_off_path(measure) => "the known start's measure, {measure}, isn't on the path"
    }
  }
}

// Why a trip couldn't answer a question.
pub type SpanError =
  // This time is NaN, or outside those of the placed fixes and the known start.
  | time_outside(F64)
  // This measure is NaN or off the route, or it's outside those of the placed fixes and the known
  // start by more than rounding.
  | measure_outside(F64)

SpanError is Shown {
  fn text(self) -> Text {
    match self {
      :time_outside(time) => "the trip's known places don't span the time {time}"
      :measure_outside(measure) => "the trip's known places don't span the measure {measure}"
    }
  }
}
