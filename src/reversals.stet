// Where the track has backed up. These outlast its history, since after a break they decide what's
// left on the reel. They're kept on every reel, as a break or a turn-up may be reported late.
import server/store
import ./reels { Reel }
import ./track { Point, Track }
import ./units { Time }

// Steps in a row that all went backward.
pub data Reversal { from: Point, to: Point }

pub type Reversals {
  rows: store.Table<Time, Reversal, store.OnDisk> = store.Table(),  // under the time that each ends
  followed_until: Time = 0,
}

pub Reversals is store.Tables

pub fn Reversals.new() -> Reversals { Reversals {} }

// Takes in the steps that have been added to the track.
pub fn Reversals.follow(edit self, track: Track, slack_um: Int) {
  track.each_step(@followed_until, units.max_time, (from, to) => {
    if to.position < from.position { @add(from, to, slack_um) }
    @followed_until = to.time
  })
}

fn Reversals.add(edit self, from: Point, to: Point, slack_um: Int) {
  var reversal = Reversal { from, to }
  if @rows.all().reversed().next()?.value() is some(last)
      and from.position <= last.to.position + slack_um {
    // A wheel may tremble for hours while the line is stopped.
    if to.position >= last.to.position { return }

    if last.to == from {
      @rows.remove(from.time)
      reversal.from = last.from
    }
  }

  @rows.insert(to.time, reversal)
}

// Those that went on at any time while this reel was being wound, in order.
pub fn Reversals.on(self, reel: Reel) -> List<Reversal> {
  var found = List<Reversal>()
  for row in @rows.all().after(reel.cut.time) {
    reversal = row.value()
    if reel.next is some(next) and reversal.from.time >= next.time { break }
    found.push(reversal)
  }

  found
}

// The points that this reel was unwound to, in order.
pub fn Reversals.lows(self, reel: Reel) -> List<Point> {
  finished = reel.next?.time else units.max_time
  @on(reel).map(reversal => reversal.to).filter(low => low.time <= finished)
}
