// Plans a morning's mist: which hollows give up a wisp, and when.
import random { Rng }
import ./clock { Tick }
import ./land { Land, Spot }
import ./wisps { Wisp, draw_length }

// On one ridge, and within a degree and a half.
spec fn is_same_place(one: Spot, other: Spot) -> Bool {
  one.depth / 8 == other.depth / 8 and -3 <= one.bearing - other.bearing <= 3
}

// Whether none of these wisps starts where another has risen and stopped.
pub spec fn never_comes_back(mist: [Wisp]) -> Bool {
  every first in mist {
    every next in mist {
      not is_same_place(first.root, next.root) or next.from < first.until
    }
  }
}

// Mist that rises from a hollow of this land, starts before the sun reaches it, and lasts for as
// long as a tree smokes at a time.
spec fn is_mist_of(land: Land, wisp: Wisp) -> Bool {
  wisp.kind is :mist
    and land.is_hollow(wisp.root)
    and wisp.from <= land.sun_arrives(wisp.root)
    and 22 <= wisp.until - wisp.from <= 34
}

// Returns a morning's mist. Each hollow gives up one wisp at most, at some time before the sun
// reaches it. `share` is the part of the hollows that are damp, and those near `lures` always are.
pub fn gather(edit rng: Rng, land: Land, share: F64, lures: [Spot]) -> List<Wisp> {
  claim every wisp in result { is_mist_of(land, wisp) }
  claim never_comes_back(result)

  // A seed's later rounds follow from the draws, so they're all made before any wisp is left out.
  var mist = List<Wisp>()
  for wisp in draw_wisps(edit rng, land, share, lures) {
    if fit(wisp, mist, land.sun_arrives(wisp.root)) is some(fitted) { mist.push(fitted) }
  }

  mist
}

// Draws a wisp for each damp hollow. Those near a lure come first, to have first choice of time.
fn draw_wisps(edit rng: Rng, land: Land, share: F64, lures: [Spot]) -> List<Wisp> {
  claim every wisp in result { is_mist_of(land, wisp) }

  var lured = List<Wisp>(), others = List<Wisp>()
  for root in land.hollows() {
    is_lured = lures.any(lure => is_near(lure, root))
    if not (is_lured or rng.chance(share)) { continue }

    from = draw_start(edit rng, land.sun_arrives(root), is_lured)
    wisp = Wisp { kind: :mist, root, from, until: from + draw_length(edit rng) }
    if is_lured { lured.push(wisp) } else { others.push(wisp) }
  }

  lured + others
}

// Two degrees.
const lure_reach = 4

fn is_near(lure: Spot, hollow: Spot) -> Bool {
  lure.depth == hollow.depth and (lure.bearing - hollow.bearing).abs() <= lure_reach
}

// Mist is thickest at dawn. A wisp has this chance of being free to start at any time before the
// sun, and otherwise starts in the first of so many equal parts of that time.
const any_time_chance = 0.6
const parts_before_sun = 5

// A wisp that's near a lure is as likely to rise late as early.
fn draw_start(edit rng: Rng, sun: Tick, is_lured: Bool) -> Tick {
  latest = if is_lured or rng.chance(any_time_chance) { sun } else { sun / parts_before_sun }
  rng.between(0, latest)
}

// A degree and a half. In the narrowest window, roots this far apart may share a column.
const place_width = 3

// Moves a wisp in time, as little as it can, so that it overlaps all of the mist that rises from
// the same place. Returns none if it would have to start after `sun`, or no time will do. Just
// leaving out each wisp that comes back would lose over a third of a damp morning's mist.
fn fit(wisp: Wisp, mist: [Wisp], sun: Tick) -> Wisp? {
  claim if result is some(fitted) {
    fitted.kind == wisp.kind
      and fitted.root == wisp.root
      and fitted.from <= sun
      and fitted.until - fitted.from == wisp.until - wisp.from
  }

  claim if wisp.from < wisp.until and never_comes_back(mist) and result is some(fitted) {
    never_comes_back(mist + [fitted])
  }

  length = wisp.until - wisp.from
  var earliest = 0, latest: Int = sun
  for index, other in mist {
    invariant every done in mist[..index] {
      if is_same_place(done.root, wisp.root) {
        done.from < earliest + length and latest < done.until
      }
    }

    if other.root.ridge() == wisp.root.ridge()
        and (other.root.bearing - wisp.root.bearing).abs() <= place_width {
      earliest = max(earliest, other.from - length + 1)
      latest = min(latest, other.until - 1)
    }
  }

  if earliest > latest { return none }
  from = Int(wisp.from).clamp(earliest, latest)
  Wisp { ..wisp, from, until: from + length }
}
