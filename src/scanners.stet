// What a scanner sends, and what's remembered of it from one reading to the next.
import ./units { Time }

pub data Reading { time: Time, count: u32 }

pub data Scanner { last: Reading }
