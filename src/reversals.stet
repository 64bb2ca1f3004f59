// Where the track has backed up. These outlast its history, since after a break they decide what's
// left on the reel. They're kept on every reel, as a break or a turn-up may be reported late.
import server/store
import ./reels { Reel }
import ./track { Point, Track }
import ./units { Position, Time }

// Steps in a row that all went backward.
pub data Reversal {
  since: Time,
  to: Point,
  top: Position,          // where the sheet began to back up, before any pauses
  highest_top: Position,  // of this reversal and all the earlier ones
}

pub type Reversals {
  rows: store.Table<Time, Reversal, store.OnDisk> = store.Table(),  // under the time that each ends
  followed_until: Time = 0,
}

pub Reversals is store.Tables

pub fn Reversals.new() -> Reversals { Reversals {} }

pub spec fn Reversals.at(self, until: Time) -> Reversal? { @rows.row(until) }

// They don't overlap, and `highest_top` leaves none out.
pub spec fn Reversals.is_valid(self) -> Bool {
  (every until: Time {
    if @at(until) is some(reversal) {
      reversal.since < until and reversal.to.time == until and reversal.top <= reversal.highest_top
    }
  })
    and every until: Time, later: Time {
      if until < later and @at(until) is some(reversal) and @at(later) is some(next) {
        until <= next.since and reversal.highest_top <= next.highest_top
      }
    }
}

// Takes in the steps that have been added to the track.
pub fn Reversals.follow(edit self, track: Track, slack_um: Int) {
  claim if (old self).is_valid() { @is_valid() }

  track.each_step(@followed_until, units.max_time, (from, to) => {
    if to.position < from.position { @add(from, to, slack_um) }
    @followed_until = to.time
  })
}

fn Reversals.add(edit self, from: Point, to: Point, slack_um: Int) {
  require from.time < to.time
  claim if (old self).is_valid() { @is_valid() }

  previous = @rows.all().reversed().next()?.value()
  if previous is some(last) and last.to.time > from.time { panic("steps are followed in order") }

  var since = from.time, top = from.position
  if previous is some(last) and from.position <= last.to.position + slack_um {
    // A wheel may tremble for hours while the line is stopped, within what's saved already.
    if to.position >= last.to.position and from.position <= last.top { return }

    top = max(top, last.top)
    if last.to == from {
      @rows.remove(from.time)
      since = last.since
    }
  }

  highest_top = max(top, previous?.highest_top else top)
  @rows.insert(to.time, Reversal { since, to, top, highest_top })
}

// Whether any that began before `until` started from past this position.
pub fn Reversals.reach_past(self, position: Position, until: Time) -> Bool {
  claim every time: Time {
    if @is_valid() and @at(time) is some(one) and one.since < until and one.top > position {
      result
    }
  }

  around = [
    @rows.all().before(until).reversed().next()?.value(),
    @rows.all().from(until).next()?.value(),
  ]
  around.any(
    row => row is some(reversal) and reversal.since < until and reversal.highest_top > position
  )
}

// Whether any of it was while this reel was being wound.
pub spec fn Reversal.is_on(self, reel: Reel) -> Bool {
  @to.time > reel.cut.time and if reel.next is some(next) { @since < next.time }
}

// Those that went on at any time while this reel was being wound, in order.
pub fn Reversals.on(self, reel: Reel) -> List<Reversal> {
  claim if @is_valid() {
    every reversal in result { @at(reversal.to.time) == reversal and reversal.is_on(reel) }
  }

  claim every until: Time {
    if @is_valid() and @at(until) is some(reversal) and reversal.is_on(reel) {
      result.has(reversal)
    }
  }

  var found = List<Reversal>()
  for row in @rows.all().after(reel.cut.time) {
    invariant every until: Time {
      if @is_valid() and @at(until) is some(seen) and seen.is_on(reel) {
        _rest.rows_left().has(until) or found.has(seen)
      }
    }

    reversal = row.value()
    if reel.next is some(next) and reversal.since >= next.time { break }
    found.push(reversal)
  }

  found
}

// The points that this reel was unwound to, in order.
pub fn Reversals.lows(self, reel: Reel) -> List<Point> {
  finished = reel.next?.time else units.max_time
  @on(reel).map(reversal => reversal.to).filter(low => low.time <= finished)
}
