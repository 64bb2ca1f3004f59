// How far the sheet had traveled at each moment. There's one track for the whole line, and every
// flaw and turn-up is placed on it by its time. So wheels that differ a little in size still put a
// flaw in the same place, however long the reel is.
import server/store
import ./scanners { Step, max_brief_silence }
import ./units { Position, Time }

pub data Point { time: Time, position: Position }

pub type Track {
  points: store.Table<Time, Position> = store.Table(),
  is_trimmed: Bool = false,  // whether any point has been forgotten

  // Late frames are taken from this time on. Some spare points are kept before it, so that a count
  // can be checked after a brief silence, however short the history is.
  start_time: Time = 0,
  spare_points: Int = 0,
}

pub Track is store.Tables

pub fn Track.new() -> Track { Track {} }

fn first_point(take points: store.Iter<Time, Position>) -> Point? {
  row = try points.next()
  Point { time: row.key(), position: row.value() }
}

// The oldest point of the history.
pub fn Track.start(self) -> Point? { first_point(@points.all().from(@start_time)) }

pub fn Track.end(self) -> Point? {
  claim if result is some(last) {
    @ends_at(last)
  } else {
    every time: Time { @points.row(time) is none }
  }

  first_point(@points.all().reversed())
}

pub spec fn Track.ends_at(self, point: Point) -> Bool {
  @points.row(point.time) == point.position and every time: Time {
    if time > point.time { @points.row(time) is none }
  }
}

spec fn Track.has_step(self, from: Point, to: Point) -> Bool {
  @points.row(from.time) == from.position
    and @points.row(to.time) == to.position
    and every time: Time {
      if from.time < time < to.time { @points.row(time) is none }
    }
}

// Whether the track says that this paper was at the reel at this time.
pub spec fn Track.passes(self, time: Time, position: Position) -> Bool {
  @points.row(time) == position or any from: Point, to: Point {
    @has_step(from, to) and is_on_the_way(from, to, time, position)
  }
}

spec fn is_on_the_way(from: Point, to: Point, time: Time, position: Position) -> Bool {
  from.time < time < to.time
    and position
      == from.position + (to.position - from.position) * (time - from.time) / (to.time - from.time)
}

// So all the scanners and the winder agree about where the sheet was, whenever their frames arrive.
pub proof fn a_moment_has_one_position(track: Track, time: Time, a: Position, b: Position) {
  require track.passes(time, a), track.passes(time, b)
  claim a == b
}

// Returns none for a time outside the track.
pub fn Track.position_at(self, time: Time) -> Position? {
  claim if result is some(position) { @passes(time, position) }

  before = try first_point(@points.all().through(time).reversed())
  if before.time == time { return before.position }
  after = try first_point(@points.all().after(time))
  prove @has_step(before, after)
  interpolate(before, after, time)
}

// The two ends of the step that the track was in just after this time.
pub fn Track.step_at(self, time: Time) -> (Point, Point)? {
  before = try first_point(@points.all().through(time).reversed())
  (before, try first_point(@points.all().after(time)))
}

// Visits the two ends of each step that overlaps a span of time.
pub fn Track.each_step(self, since: Time, until: Time, visit: fn(Point, Point)) {
  var from = first_point(@points.all().through(since).reversed()) else @start() else return
  for row in @points.all().after(from.time) {
    if from.time >= until { break }
    to = Point { time: row.key(), position: row.value() }
    visit(from, to)
    from = to
  }
}

pub fn Track.backs_up(self, since: Time, until: Time) -> Bool {
  var has_backed_up = false
  @each_step(since, until, (from, to) => {
    if to.position < from.position { has_backed_up = true }
  })

  has_backed_up
}

// A time in which the sheet backed up, or stood still.
pub data Stop { from: Point, until: Time }

// A wheel may tremble while the line is stopped, so a stop takes in movement within `slack_um`.
pub fn Track.stops(self, since: Time, until: Time, slack_um: Int) -> List<Stop> {
  var stops = List<Stop>()
  var resting: Point? = none  // The track has stayed within the slack since this point.
  @each_step(since, until, (from, to) => {
    rest = resting else from
    resting = if (to.position - rest.position).abs() <= slack_um { rest } else { none }

    is_moving = to.position > from.position
    if edit stops.last() is some(stop) and stop.until == from.time {
      if not is_moving or (to.position - stop.from.position).abs() <= slack_um {
        stop.until = to.time
      }
    } else if not is_moving {
      stops.push(Stop { from: rest, until: to.time })
    }
  })

  stops
}

// The sheet is taken to move steadily between two points.
pub fn interpolate(from: Point, to: Point, time: Time) -> Position {
  require from.time <= time < to.time
  claim min(from.position, to.position) <= result <= max(from.position, to.position)
  claim if time == from.time {
    result == from.position
  } else {
    is_on_the_way(from, to, time, result)
  }

  travel = i128(to.position) - from.position
  Int(from.position + travel * (time - from.time) / (to.time - from.time))
}

pub fn Track.begin(edit self, time: Time) {
  require @end() is none
  claim @ends_at(Point { time, position: 0 })

  @points.insert(time, 0)
}

// Whether it still says all that `earlier` did.
pub spec fn Track.extends(self, earlier: Track) -> Bool {
  every time: Time, position: Position {
    if earlier.passes(time, position) { @passes(time, position) }
  }
}

pub spec fn Track.ends_after(self, from: Point, step: Step, extra_um: Int) -> Bool {
  @points.row(step.until) is some(position)
    and position == from.position + step.travel_um + extra_um
    and @ends_at(Point { time: step.until, position })
}

// Adds the part of a step that comes after the track's end, and `extra_um` more.
pub fn Track.extend(edit self, step: Step, extra_um: Int) {
  claim @extends(old self)
  claim every last: Point {
    if (old self).ends_at(last) and last.time == step.since { @ends_after(last, step, extra_um) }
  }

  end = @end() else panic("the track has begun")
  @points.insert(step.until, position_after(end, step) + extra_um)
}

pub fn position_after(end: Point, step: Step) -> Position {
  require step.since <= end.time < step.until

  // While one scanner does the measuring, the track is its net travel: backing up subtracts exactly
  // what passing again adds.
  claim if step.since == end.time { result == end.position + step.travel_um }

  already_counted = interpolate(
    Point { time: step.since, position: 0 },
    Point { time: step.until, position: step.travel_um },
    end.time,
  )
  end.position + step.travel_um - already_counted
}

// Forgets the oldest points beyond `keep`. It takes a few at a time, in case `keep` has been
// lowered.
pub fn Track.forget_old_points(edit self, keep: Int) {
  excess = min(@points.size() - @spare_points - keep, 10_000)
  if excess <= 0 { return }
  @start_time = @points.all().from(@start_time).limit(excess + 1).keys()[excess]
  @spare_points += excess
  @is_trimmed = true

  earliest = Time.of(@start_time - max_brief_silence) else return
  needed = first_point(@points.all().through(earliest).reversed()) else return
  @spare_points -= @points.remove_range(:before(needed.time), limit: 10_000).size
}

pub fn Track.began_after(self, time: Int) -> Bool {
  not @is_trimmed and @start() is some(start) and start.time > time
}

pub fn Track.has_forgotten(self, time: Time) -> Bool {
  @is_trimmed and @start() is some(start) and time < start.time
}
