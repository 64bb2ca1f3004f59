const unclear = DoubtV1 { since: 10, until: 20, cause: :unclear, from: 0, overstated_um: 9 }

test "an unclear step that was saved without saying is taken to hide a break, unless it's an overrun" {
  expect unclear.upgraded().hides_break
  expect not DoubtV1 { ..unclear, overrun: 1 }.upgraded().hides_break
  expect not DoubtV1 { ..unclear, cause: :slipped }.upgraded().hides_break
}

test "a break that was saved without the time that it showed may have come anywhere in its step" {
  expect DoubtV1 { ..unclear, cause: :broke }.upgraded().is_break_after(19)
}

test "an old doubt keeps all that was saved of it" {
  (saved, cause) = each(
    (unclear, Cause.guess),
    (DoubtV1 { ..unclear, overrun: 7 }, Cause.overrun(7)),
    (DoubtV1 { ..unclear, cause: :slipped }, Cause.slip(none)),
    (DoubtV1 { ..unclear, cause: :slipped, lag_um: 3 }, Cause.slip(3)),
    (DoubtV1 { ..unclear, cause: :broke, gap_um: 5, shown_at: 15 }, Cause.sheet_break(5, 15)),
  )
  hides_break = each(false, true)
  expect DoubtV1 { ..saved, reversal_um: 4, hides_break }.upgraded()
    == Doubt { since: 10, until: 20, cause, from: 0, overstated_um: 9, reversal_um: 4, hides_break }
}

test "an old defect keeps all that was saved of it, and has no latest sighting unless that was" {
  saved = DefectV1 { position: 1, across_mm: 2, scanners: 3, kinds: 4, last_seen: 5 }
  defect = Defect {
    position: 1,
    across_mm: 2,
    scanners: 3,
    kinds: 4,
    confirmed_at: 5,
    latest_sighting: none,
  }

  expect saved.upgraded() == defect
  expect DefectV1 { ..saved, last_match: 6 }.upgraded() == Defect { ..defect, latest_sighting: 6 }
}
