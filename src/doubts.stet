// The steps of the track that can't be trusted, and which positions they make uncertain.
import server/store
import ./defects { Defect }
import ./reels { Reel }
import ./track { Point, Track }
import ./units { Position, Time }

// How far a position can be trusted, and the code that the client is sent. If several apply, the
// one with the highest code is given.
pub table Status | code: u8 {
  certain        | 0
  not_wound      | 1  // It hasn't got to the reel yet, so a turn-up could still put it on the next.
  unknown_start  | 2  // Where the reel starts isn't known.
  slipped        | 3  // Two scanners' wheels disagree about the sheet's travel.
  unclear        | 4  // Some of the sheet's travel had to be guessed.
  broke          | 5  // It's past a break, and may never have been wound.
}

pub type Cause = Status where it is :slipped | :unclear | :broke

fn worse(a: Status, b: Status) -> Status {
  if a.code >= b.code { a } else { b }
}

// The paper before `from` was on the reel throughout.
pub data Doubt { since: Time, until: Time, from: Position, cause: Cause }

// Each row is one step of the track, under the time that it ends. So rows never overlap.
pub type Doubts { rows: store.Table<Time, Doubt, store.OnDisk> = store.Table() }

pub Doubts is store.Tables

pub fn Doubts.new() -> Doubts { Doubts {} }

// Marks each step of the track that overlaps a span of time.
pub fn Doubts.mark(edit self, track: Track, since: Time, until: Time, cause: Cause) {
  track.each_step(since, until, (from, to) => @mark_step(from, to, cause))
}

// Marks the start of each stop in a span of time.
pub fn Doubts.mark_stops(edit self, track: Track, since: Time, until: Time) {
  var was_moving = true
  track.each_step(since, until, (from, to) => {
    is_moving = to.position > from.position
    if was_moving and not is_moving { @mark_step(from, to, :unclear) }
    was_moving = is_moving
  })
}

fn Doubts.mark_step(edit self, from: Point, to: Point, cause: Cause) {
  if @rows.get(to.time) is some(known) and known.cause.code >= cause.code { return }
  doubt = Doubt { since: from.time, until: to.time, from: min(from.position, to.position), cause }
  @rows.put(to.time, doubt)
}

// All that bears on how certain the positions on one reel are.
pub data Evidence {
  is_start_known: Bool,
  earlier: Doubt?,      // the last doubt before the reel's turn-up
  during: List<Doubt>,  // for each cause, one doubt that spans all those since the turn-up
  finished: Time?,
  is_end_known: Bool,
  wound_to: Position,
}

pub fn Doubts.evidence(self, reel: Reel, wound_to: Position) -> Evidence {
  started = reel.cut.time
  finished = reel.next?.time
  var is_start_known = reel.cut.is_known, during = Map<Status, Doubt>()
  for row in @rows.all().after(started) {
    doubt = row.value()
    if finished is some(time) and doubt.since >= time { break }
    if doubt.since < started {
      is_start_known = false
      continue
    }

    edit span = during.get_or_insert(doubt.cause, doubt)
    span.until = doubt.until
    span.from = min(span.from, doubt.from)
  }

  earlier = @rows.all().through(started).reversed().next()?.value()
  Evidence {
    is_start_known,
    earlier,
    during: during.values(),
    finished,
    is_end_known: reel.next?.is_known else true,
    wound_to,
  }
}

// A defect's position is the sheet's travel between the reel's turn-up and when it was seen. So
// it's certain if all of that was measured, and it then got to the reel with no doubt on the way.
pub fn Evidence.status_of(self, defect: Defect) -> Status {
  claim (result is :certain)
    == (@is_start_known
      and defect.position < @wound_to
      and (@earlier is none or (@earlier is some(doubt) and doubt.until <= defect.last_seen))
      and (@finished is none or (@finished is some(time) and defect.last_seen <= time))
      and every doubt in @during {
        defect.position < doubt.from and defect.last_seen <= doubt.since
      })

  // Paper that wasn't on the reel when the sheet broke is never said to be there.
  claim every doubt in @during {
    if doubt.cause is :broke and defect.position >= doubt.from { result is :broke }
  }

  var status: Status = if defect.position < @wound_to { :certain } else { :not_wound }
  if not @is_start_known { status = :unknown_start }
  if @earlier is some(doubt) and defect.last_seen < doubt.until {
    status = worse(status, doubt.cause)
  }

  // Paper that has been cut off can't pass a scanner again.
  if @finished is some(time) and defect.last_seen > time { status = worse(status, :unclear) }

  worst = @during
    .filter(doubt => defect.position >= doubt.from or defect.last_seen > doubt.since)
    .max_by(doubt => doubt.cause.code)
  if worst is some(doubt) { worse(status, doubt.cause) } else { status }
}

// How certain the reel's length is.
pub fn Evidence.status(self) -> Status {
  if @during.max_by(doubt => doubt.cause.code) is some(doubt) { return doubt.cause }
  if not @is_start_known { :unknown_start } else if @is_end_known { :certain } else { :unclear }
}

// Where the reel's unbroken paper ends.
pub fn Evidence.end(self) -> Position {
  @during.first_where(doubt => doubt.cause is :broke)?.from else @wound_to
}
