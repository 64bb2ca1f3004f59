// How doubts and defects are laid out on disk. Each field with a default was added later, so the
// oldest rows don't have it, and this is the one place that says what they're then taken to mean.
import ./defects { Defect }
import ./doubts { Cause, Doubt }
import ./reels { ReelNumber }
import ./statuses { Severity }
import ./units { Position, Time }

pub data DoubtRow {
  since: Time,
  until: Time,
  cause: Severity,
  from: Position,
  overstated_um: Int,
  reversal_um: Int = 0,
  gap_um: Int = 0,                  // only for `broke`
  lag_um: Int? = none,              // only for `slipped`
  overrun: ReelNumber? = none,      // only for `unclear`
  shown_at: Time = units.max_time,  // only for `broke`
  hides_break: Bool? = none,
}

pub fn DoubtRow.new(doubt: Doubt) -> DoubtRow {
  claim result.doubt() == doubt

  row = DoubtRow {
    since: doubt.since,
    until: doubt.until,
    cause: doubt.severity(),
    from: doubt.from,
    overstated_um: doubt.overstated_um,
    reversal_um: doubt.reversal_um,
    hides_break: doubt.hides_break,
  }

  match doubt.cause {
    :slip(lag_um) => DoubtRow { ..row, lag_um }
    :guess => row
    :overrun(newest) => DoubtRow { ..row, overrun: newest }
    :sheet_break(gap_um, shown_at) => DoubtRow { ..row, gap_um, shown_at }
  }
}

// Where a row doesn't say, a break was shown as late as can be, and a guess may hide a break.
pub fn DoubtRow.doubt(self) -> Doubt {
  cause: Cause = if @cause is :broke {
    :sheet_break(@gap_um, @shown_at)
  } else if @cause is :slipped {
    :slip(@lag_um)
  } else if @overrun is some(newest) {
    :overrun(newest)
  } else {
    :guess
  }

  Doubt {
    since: @since,
    until: @until,
    cause,
    from: @from,
    overstated_um: @overstated_um,
    reversal_um: @reversal_um,
    hides_break: @hides_break else (cause is :guess),
  }
}

// A `last_match` of `max_time`, which no reading can have, means that none was saved.
pub data DefectRow {
  position: Position,
  across_mm: u16,
  scanners: u64,
  kinds: u64,
  last_seen: Time,
  last_match: Time = units.max_time,
}

pub fn DefectRow.new(defect: Defect) -> DefectRow {
  claim result.defect() == defect or defect.latest_sighting == units.max_time

  DefectRow {
    position: defect.position,
    across_mm: defect.across_mm,
    scanners: defect.scanners,
    kinds: defect.kinds,
    last_seen: defect.confirmed_at,
    last_match: defect.latest_sighting else units.max_time,
  }
}

pub fn DefectRow.defect(self) -> Defect {
  Defect {
    position: @position,
    across_mm: @across_mm,
    scanners: @scanners,
    kinds: @kinds,
    confirmed_at: @last_seen,
    latest_sighting: if @last_match == units.max_time { none } else { @last_match },
  }
}
