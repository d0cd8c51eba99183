// What the lookout has written about one night's strikes. It knows a strike only by its bearing, so
// it can't give away a ridge or a fire.
import ./clock { Tick, ticks_per_minute }
import ./land { Bearing, Ridge }

// All that's written against one strike. A wisp's time is the start of the minute that it was noted
// in.
pub data Entry { is_flagged: Bool = false, ridge: Ridge? = none, wisps: List<Tick> = [] }

pub type Logbook { entries: Map<Bearing, Entry> = Map() }

pub fn Logbook.new() -> Logbook {
  claim result.is_blank()

  Logbook {}
}

pub spec fn Logbook.is_blank(self) -> Bool {
  every strike: Bearing { @entry(strike) == Entry {} }
}

pub fn Logbook.entry(self, strike: Bearing) -> Entry { @entries.get(strike) else Entry {} }

// Whether this book differs from `earlier` only in having this entry for this strike.
pub spec fn Logbook.rewrites(self, earlier: Logbook, strike: Bearing, entry: Entry) -> Bool {
  @entry(strike) == entry
    and every other: Bearing { other == strike or @entry(other) == earlier.entry(other) }
}

// Flags a strike, or takes its flag off.
pub fn Logbook.flag(edit self, strike: Bearing) {
  spec was = (old self).entry(strike)
  claim @rewrites(old self, strike, Entry { ..was, is_flagged: not was.is_flagged })

  edit entry = @entries.get_or_insert(strike, Entry {})
  entry.is_flagged = not entry.is_flagged
}

// Another ridge replaces the one that's pencilled, and the same one rubs it out.
pub fn Logbook.pencil(edit self, strike: Bearing, ridge: Ridge) {
  spec was = (old self).entry(strike)
  claim if was.ridge == ridge {
    @rewrites(old self, strike, Entry { ..was, ridge: none })
  } else {
    @rewrites(old self, strike, Entry { ..was, ridge })
  }

  edit entry = @entries.get_or_insert(strike, Entry {})
  entry.ridge = if entry.ridge == ridge { none } else { ridge }
}

// Notes the minute that the clock shows, or takes the last note back if it's of that minute.
pub fn Logbook.note_wisp(edit self, strike: Bearing, now: Tick) {
  spec was = (old self).entry(strike)
  claim @rewrites(old self, strike, Entry { ..was, wisps: @entry(strike).wisps })
  claim if was.wisps.last() is some(last) and last == now / 2 * 2 {
    @entry(strike).wisps + [last] == was.wisps
  } else {
    @entry(strike).wisps == was.wisps + [now / 2 * 2]
  }

  minute = now - now % ticks_per_minute
  edit entry = @entries.get_or_insert(strike, Entry {})
  if entry.wisps.last() == minute { _ = entry.wisps.pop() } else { entry.wisps.push(minute) }
}

// Three degrees.
const sight_reach = 6

// The strike that's written against while the sight is at this bearing.
pub fn strike_in_sight(strikes: [Bearing], sight: Bearing) -> Bearing? {
  claim (result is none) == every strike in strikes { (strike - sight).abs() > 6 }

  // It's the nearest, and the lower on a tie.
  claim if result is some(found) {
    spec gap = (found - sight).abs()
    strikes.has(found) and gap <= 6 and every other in strikes {
      gap < (other - sight).abs() or (gap == (other - sight).abs() and found <= other)
    }
  }

  nearest = try strikes.min_by(strike => ((strike - sight).abs(), strike))
  if (nearest - sight).abs() <= sight_reach { nearest } else { none }
}

expect strike_in_sight([], 100) is none
expect strike_in_sight([106, 94], 100) == 94 and strike_in_sight([105, 94], 100) == 105
expect strike_in_sight([107, 93], 100) is none
