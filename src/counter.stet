// What a change in an encoder's count can mean. A counter only shows travel modulo its lap, so the
// way to tell its meanings apart is to ask which of them the sheet had time for.

pub type Lap = Int where 2 <= it <= 1 << 32

// The most counts that the sheet could have moved, in either direction.
pub type Reach = i128 where 0 <= it <= 1 << 100

pub data Change { lap: Lap, before: u32, after: u32, reach: Reach } where before < lap, after < lap

// A movement is in counts, and is negative if it's backward.
pub type Meaning = moved(Int) | impossible | ambiguous

// Whether this movement, which takes the counter through zero `laps` times, explains the change.
spec fn explains(change: Change, movement: Int, laps: Int) -> Bool {
  -change.reach <= movement <= change.reach
    and change.before + movement == change.after + laps * change.lap
}

spec fn is_explained_with(change: Change, laps: Int) -> Bool {
  explains(change, change.after + laps * change.lap - change.before, laps)
}

pub fn Change.meaning(self) -> Meaning {
  claim never panics

  // However the sheet really moved, it's never given another movement, or called impossible.
  claim every laps: Int {
    if is_explained_with(self, laps) {
      result is :ambiguous or (result is :moved(counts) and explains(self, counts, laps))
    }
  }

  // A jump that nothing explains is never passed off as a movement.
  claim if result is :moved(counts) {
    explains(self, counts, -1) or explains(self, counts, 0) or explains(self, counts, 1)
  }

  // It's only ambiguous if there really are two explanations.
  claim if result is :ambiguous {
    is_explained_with(self, 0) and (is_explained_with(self, -1) or is_explained_with(self, 1))
  }

  forward = @least_forward()
  backward = @lap - forward
  match (forward <= @reach, backward <= @reach) {
    (true, false) => :moved(forward)
    (false, true) => :moved(-backward)
    (true, true) => :ambiguous
    (false, false) => :impossible
  }
}

fn Change.least_forward(self) -> Int {
  difference = Int(@after) - @before
  if difference >= 0 { difference } else { difference + @lap }
}

// Of the movements that explain the change, returns the nearest to `expected`.
pub fn Change.likeliest(self, expected: i128) -> i128 {
  require @meaning() is not :impossible

  forward: i128 = @least_forward()
  fewest_laps = -(@reach + forward).floor_div(@lap)
  most_laps = (@reach - forward).floor_div(@lap)
  nearest_laps = (expected - forward + @lap / 2).floor_div(@lap)
  forward + nearest_laps.clamp(fewest_laps, most_laps) * @lap
}
