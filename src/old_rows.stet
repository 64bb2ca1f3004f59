// Rows as earlier versions of the server saved them. The store upgrades each one as it's read.
import server/store
import ./doubts { Cause, Doubt }
import ./reels { ReelNumber }
import ./statuses { Severity }
import ./units { Position, Time }

// Each field with a default was added later, so older rows don't have it.
pub data DoubtV1 {
  since: Time,
  until: Time,
  cause: Severity,
  from: Position,
  overstated_um: Int,
  reversal_um: Int = 0,
  gap_um: Int = 0,                  // only for `broke`
  lag_um: Int? = none,              // only for `slipped`
  overrun: ReelNumber? = none,      // only for `unclear`
  shown_at: Time = units.max_time,  // only for `broke`
  hides_break: Bool? = none,
}

pub DoubtV1 is store.Row

// Where a row doesn't say, a break was shown at its step's end, and a guess may hide a break.
pub fn DoubtV1.upgraded(self) -> Doubt {
  claim (result.since, result.until, result.severity()) == (@since, @until, @cause)
  claim (result.from, result.overstated_um) == (@from, @overstated_um)

  cause: Cause = if @cause is :broke {
    :sheet_break(@gap_um, if @shown_at == units.max_time { @until } else { @shown_at })
  } else if @cause is :slipped {
    :slip(@lag_um)
  } else if @overrun is some(newest) {
    :overrun(newest)
  } else {
    :guess
  }

  Doubt {
    since: @since,
    until: @until,
    cause,
    from: @from,
    overstated_um: @overstated_um,
    reversal_um: @reversal_um,
    hides_break: @hides_break else (cause is :guess),
  }
}
