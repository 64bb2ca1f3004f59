const unclear = DoubtRow { since: 10, until: 20, cause: :unclear, from: 0, overstated_um: 9 }

test "an unclear step that was saved without saying is taken to hide a break, unless it's an overrun" {
  expect unclear.doubt().hides_break
  expect not DoubtRow { ..unclear, overrun: 1 }.doubt().hides_break
  expect not DoubtRow { ..unclear, cause: :slipped }.doubt().hides_break
}

test "a break that was saved without the time that it showed may have come anywhere in its step" {
  expect DoubtRow { ..unclear, cause: :broke }.doubt().is_break_after(19)
}

test "a doubt is read back with all that was saved of it" {
  (saved, cause) = each(
    (unclear, Cause.guess),
    (DoubtRow { ..unclear, overrun: 7 }, Cause.overrun(7)),
    (DoubtRow { ..unclear, cause: :slipped }, Cause.slip(none)),
    (DoubtRow { ..unclear, cause: :slipped, lag_um: 3 }, Cause.slip(3)),
    (DoubtRow { ..unclear, cause: :broke, gap_um: 5, shown_at: 15 }, Cause.sheet_break(5, 15)),
  )
  hides_break = each(false, true)
  expect DoubtRow { ..saved, reversal_um: 4, hides_break }.doubt()
    == Doubt { since: 10, until: 20, cause, from: 0, overstated_um: 9, reversal_um: 4, hides_break }
}

test "a defect is read back with all that was saved, and has no latest sighting unless that was" {
  saved = DefectRow { position: 1, across_mm: 2, scanners: 3, kinds: 4, last_seen: 5 }
  defect = Defect {
    position: 1,
    across_mm: 2,
    scanners: 3,
    kinds: 4,
    confirmed_at: 5,
    latest_sighting: none,
  }

  expect saved.defect() == defect
  expect DefectRow { ..saved, last_match: 6 }.defect() == Defect { ..defect, latest_sighting: 6 }
}
