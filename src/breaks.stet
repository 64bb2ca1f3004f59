// Whether the sheet broke on a reel, or may have, by the saved doubts.
import ./doubts { Doubts }
import ./reels { Reel }
import ./units { Time }

pub spec fn has_break_on(doubts: Doubts, reel: Reel, through: Time) -> Bool {
  any until: Time {
    until <= through and doubts.at(until) is some(doubt) and doubt.is_break() and doubt.is_on(reel)
  }
}

// Whether the sheet broke on this reel before `time`. A break that may have come on either side of
// a turn-up is on both reels.
pub spec fn has_broken_before(doubts: Doubts, reel: Reel, time: Time) -> Bool {
  any until: Time {
    doubts.at(until) is some(doubt)
      and doubt.is_break_after(reel.cut.time)
      and doubt.is_on(reel)
      and doubt.since < time
  }
}

pub spec fn has_broken(doubts: Doubts, reel: Reel) -> Bool {
  has_broken_before(doubts, reel, units.max_time)
}

pub spec fn may_have_broken_before(doubts: Doubts, reel: Reel, time: Time) -> Bool {
  has_broken_before(doubts, reel, time) or any until: Time {
    doubts.at(until) is some(doubt)
      and doubt.hides_break
      and doubt.is_on(reel)
      and doubt.since < time
  }
}

// Only the breaks that a count showed, or those that a doubt may hide as well.
pub type Which = shown | possible

// The start of the first step in which the sheet broke on this reel.
pub fn first(doubts: Doubts, reel: Reel, which: Which) -> Time? {
  claim if doubts.is_valid() and which is :shown and result is not none {
    has_break_on(doubts, reel, units.max_time)
  }

  claim every time: Time {
    if doubts.is_valid() {
      (result is some(since) and since < time) == match which {
        :shown => has_broken_before(doubts, reel, time)
        :possible => may_have_broken_before(doubts, reel, time)
      }
    }
  }

  for row in doubts.rows.all().after(reel.cut.time) {
    doubt = row.value().doubt()
    if reel.next is some(next) and doubt.since >= next.time { break }
    if doubt.is_break_after(reel.cut.time) or (which is :possible and doubt.hides_break) {
      return doubt.since
    }
  }

  none
}
