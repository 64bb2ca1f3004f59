// Rows as earlier versions of the server saved them. The store upgrades each one as it's read.
// Each field with a default was added later, so the oldest rows don't have it.
import server/store
import ./defects { Defect }
import ./doubts { Cause, Doubt }
import ./reels { ReelNumber }
import ./statuses { Severity }
import ./units { Position, Time }

pub data DoubtV1 {
  since: Time,
  until: Time,
  cause: Severity,
  from: Position,
  overstated_um: Int,
  reversal_um: Int = 0,
  gap_um: Int = 0,                  // only for `broke`
  lag_um: Int? = none,              // only for `slipped`
  overrun: ReelNumber? = none,      // only for `unclear`
  shown_at: Time = units.max_time,  // only for `broke`
  hides_break: Bool? = none,
}

pub DoubtV1 is store.Row

// Where a row doesn't say, a break was shown at its step's end, and a guess may hide a break.
pub fn DoubtV1.upgraded(self) -> Doubt {
  claim (result.since, result.until, result.severity()) == (@since, @until, @cause)
  claim (result.from, result.overstated_um) == (@from, @overstated_um)

  cause: Cause = if @cause is :broke {
    :sheet_break(@gap_um, if @shown_at == units.max_time { @until } else { @shown_at })
  } else if @cause is :slipped {
    :slip(@lag_um)
  } else if @overrun is some(newest) {
    :overrun(newest)
  } else {
    :guess
  }

  Doubt {
    since: @since,
    until: @until,
    cause,
    from: @from,
    overstated_um: @overstated_um,
    reversal_um: @reversal_um,
    hides_break: @hides_break else (cause is :guess),
  }
}

pub data DefectV1 {
  position: Position,
  across_mm: u16,
  scanners: u64,
  kinds: u64,
  last_seen: Time,
  last_match: Time = units.max_time,
}

pub DefectV1 is store.Row

pub fn DefectV1.upgraded(self) -> Defect {
  claim result.place() == (@position, @across_mm)

  Defect {
    position: @position,
    across_mm: @across_mm,
    scanners: @scanners,
    kinds: @kinds,
    confirmed_at: @last_seen,
    latest_sighting: if @last_match == units.max_time { none } else { @last_match },
  }
}
