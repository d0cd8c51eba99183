// What the lookout has written about one night's strikes. It knows a strike only by its bearing, so
// it can't give away a ridge or a fire.
import ./land { Bearing, Ridge }

// All that's written against one strike.
pub data Entry { is_flagged: Bool = false, ridge: Ridge? = none }

pub type Logbook { entries: Map<Bearing, Entry> = Map() }

pub fn Logbook.new() -> Logbook {
  claim result.is_blank()

  Logbook {}
}

pub spec fn Logbook.is_blank(self) -> Bool {
  every strike: Bearing { @entry(strike) == Entry {} }
}

pub fn Logbook.entry(self, strike: Bearing) -> Entry { @entries.get(strike) else Entry {} }

// Whether this book differs from `earlier` only in having this entry for this strike.
pub spec fn Logbook.rewrites(self, earlier: Logbook, strike: Bearing, entry: Entry) -> Bool {
  @entry(strike) == entry
    and every other: Bearing { other == strike or @entry(other) == earlier.entry(other) }
}

// Flags a strike, or takes its flag off.
pub fn Logbook.flag(edit self, strike: Bearing) {
  spec was = (old self).entry(strike)
  claim @rewrites(old self, strike, Entry { ..was, is_flagged: not was.is_flagged })

  edit entry = @entries.get_or_insert(strike, Entry {})
  entry.is_flagged = not entry.is_flagged
}

// Another ridge replaces the one that's pencilled, and the same one rubs it out.
pub fn Logbook.pencil(edit self, strike: Bearing, ridge: Ridge) {
  spec was = (old self).entry(strike)
  claim if was.ridge == ridge {
    @rewrites(old self, strike, Entry { ..was, ridge: none })
  } else {
    @rewrites(old self, strike, Entry { ..was, ridge })
  }

  edit entry = @entries.get_or_insert(strike, Entry {})
  entry.ridge = if entry.ridge == ridge { none } else { ridge }
}

// Three degrees.
const sight_reach = 6

// The strike that's written against while the sight is at this bearing.
pub fn strike_in_sight(strikes: [Bearing], sight: Bearing) -> Bearing? {
  claim (result is none) == every strike in strikes { (strike - sight).abs() > 6 }

  // It's the nearest, and the lower on a tie.
  claim if result is some(found) {
    spec gap = (found - sight).abs()
    strikes.has(found) and gap <= 6 and every other in strikes {
      gap < (other - sight).abs() or (gap == (other - sight).abs() and found <= other)
    }
  }

  nearest = try strikes.min_by(strike => ((strike - sight).abs(), strike))
  if (nearest - sight).abs() <= sight_reach { nearest } else { none }
}

expect strike_in_sight([], 100) is none
expect strike_in_sight([106, 94], 100) == 94 and strike_in_sight([105, 94], 100) == 105
expect strike_in_sight([107, 93], 100) is none
