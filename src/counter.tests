// Tries every movement in turn, one count at a time.
fn movements_that_explain(change: Change) -> List<Int> {
  var found = List<Int>()
  for movement in -Int(change.reach)..=Int(change.reach) {
    if (movement + change.before).floor_mod(change.lap) == change.after { found.push(movement) }
  }

  found
}

test "every change of a small counter means what a search finds" {
  for before in 0..8 {
    for after in 0..8 {
      for reach in 0..20 {
        change = Change { lap: 8, before: u32(before), after: u32(after), reach }
        movements = movements_that_explain(change)
        expected: Meaning = match movements[..] {
          [] => :impossible
          [only] => :moved(only)
          else => :ambiguous
        }

        expect change.meaning() == expected

        for guess in -24..24 {
          best = movements.min_by(movement => ((movement - guess).abs(), -movement)) else break
          expect change.likeliest(guess) == best
        }
      }
    }
  }
}
