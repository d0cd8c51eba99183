// A season in the tower. This module and those that it imports know nothing about the screen.
import random { Rng }
import ./clock { Tick, noon }
import ./crew { Scout, Target, Trip }
import ./land { Bearing, Land, Ridge, bearing_count }
import ./logbook { Logbook }
import ./morning { Morning }
import ./replay { Replay }
import ./storm { Storm, StrikeCount, bearings }

pub type Phase = night(Land, Storm) | morning(Morning) | replay(Replay)

// What the player is doing, which decides what they see and what their keys do. Time moves only
// while they're playing.
pub type Mode = playing | asked_about_quitting | reading_book | reading_help(Help)

// Closing the help goes back to the book if it was opened there, and otherwise to the round.
pub data Help { page: HelpPage = :advice, is_over_book: Bool = false }

pub type HelpPage = advice | keys

// Why a key did nothing.
pub type Refusal = still_out(Scout) | no_strike

pub type Game {
  pub readonly seed: u32,
  rng: Rng,
  pub readonly round: Int = 1,
  pub readonly phase: Phase,
  // The fires of every morning that has ended, and how many of them were put out.
  pub readonly fires: Int = 0,
  pub readonly caught: Int = 0,
  pub readonly sight: Target = Target { bearing: 120, ridge: :tamarack },
  // Why the player's last try to send or write did nothing. Aiming clears it, and so does sending,
  // writing or the end of the morning.
  pub readonly refused: Refusal? = none,
  // What the player has written about this round's strikes.
  pub readonly book: Logbook = Logbook.new(),
  pub mode: Mode = :reading_help(Help {}),
  pub is_paused: Bool = false,
  pub is_fast: Bool = false,
}
  // Nothing but a new round breaks the thread from a storm to its morning and its replay.
  claim every pub method {
    if @round == old @round {
      follows(@phase, old @phase)
    } else {
      old @phase is :replay(_) and is_dusk(@phase) and @book.is_blank()
    }
  }

// A night in which nothing has been struck yet.
spec fn is_dusk(phase: Phase) -> Bool { phase is :night(_, storm) and storm.log.is_empty() }

// Whether one step of a round may lead from `earlier` to `later`.
spec fn follows(later: Phase, earlier: Phase) -> Bool {
  match earlier {
    :night(struck, was) => match later {
      :night(land, storm) => land == struck and storm.follows(was)
      :morning(morning) => morning.land == struck
        and morning.strikes == was.log
        and was.log.size == was.strike_count()
        and was.flash() is none
      :replay(_) => false
    }
    :morning(was) => match later {
      :night(_, _) => false
      :morning(morning) => morning.follows(was)
      :replay(replay) => replay.morning.follows(was) and replay.morning.now == noon
    }
    :replay(was) => later is :replay(replay) and replay.morning == was.morning
  }
}

// Storms get worse for the first few rounds. The number of fires is left to chance, so that the
// player can't tell when they've all been found.
data Weather { strikes: StrikeCount, least_fires: Size, most_fires: Size, dampness: F64 }

table weather(round: Int) -> Weather {
  1    => Weather { strikes: 13, least_fires: 2, most_fires: 3, dampness: 0.2 }
  2    => Weather { strikes: 14, least_fires: 3, most_fires: 4, dampness: 0.24 }
  3    => Weather { strikes: 15, least_fires: 3, most_fires: 5, dampness: 0.28 }
  else => Weather { strikes: 16, least_fires: 4, most_fires: 5, dampness: 0.32 }
}

pub fn Game.new(seed: u32) -> Game {
  claim is_dusk(result.phase) and result.book.is_blank()

  var rng = random.new(seed)
  phase = nightfall(edit rng, 1)
  Game { seed, rng, phase }
}

fn nightfall(edit rng: Rng, round: Int) -> Phase {
  land = Land.new(edit rng)
  :night(land, Storm.new(edit rng, weather(round).strikes))
}

// Moves time on by one step.
pub fn Game.advance(edit self) {
  // Time alone never ends the night.
  claim if old @phase is :night(_, _) { @phase is :night(_, _) }

  // The morning goes a tick at a time, sends nobody by itself, and gives way to its replay at noon.
  claim if old @phase is :morning(was) {
    match @phase {
      :night(_, _) => false
      :morning(morning) => morning.now == was.now + 1 < noon and morning.crew == was.crew
      :replay(replay) => was.now + 1 >= noon
        and replay.morning.crew == was.crew
        and @fires == old @fires + was.fires.size
        and @caught == old @caught + replay.caught()
    }
  }

  match edit @phase {
    :night(_, storm) => storm.advance()
    :morning(morning) => morning.advance()
    :replay(replay) => replay.wind_by(1)
  }

  if @phase is :morning(morning) and morning.is_over() {
    replay = Replay.new(morning)
    @fires += replay.stories.size
    @caught += replay.caught()
    @begin(:replay(replay))
  }
}

// Does nothing until the storm has passed.
pub fn Game.begin_morning(edit self) {
  claim if old @phase is :night(_, was) and was.is_over() {
    @phase is :morning(morning)
      and morning.now == 0
      and morning.crew.trips.is_empty()
      and @book == old @book
      and not (@is_paused or @is_fast)
  } else {
    identical(self, old self)
  }

  if @phase is :night(land, storm) and storm.is_over() {
    forecast = weather(@round)
    count = @rng.between(forecast.least_fires, forecast.most_fires)
    @begin(:morning(Morning.new(edit @rng, land, storm, count, forecast.dampness)))
  }
}

pub fn Game.next_round(edit self) {
  if @phase is not :replay(_) { return }
  @round += 1
  @book = Logbook.new()
  @begin(nightfall(edit @rng, @round))
}

// Each phase starts at its usual pace, so that hurrying through one doesn't spoil the next.
fn Game.begin(edit self, take phase: Phase) {
  @phase = phase
  @refused = none
  @is_paused = false
  @is_fast = false
}

// Writing sends no scout, and leaves the storm, the fires and the rounds to come as they were.
spec fn Game.has_only_written(self, earlier: Game) -> Bool {
  identical(self, Game { ..earlier, book: @book, refused: @refused })
}

// Reading changes nothing but what's open.
pub spec fn Game.has_only_read(self, earlier: Game) -> Bool {
  identical(self, Game { ..earlier, mode: @mode })
    and @mode is not :asked_about_quitting
    and earlier.mode is not :asked_about_quitting
}

// Being asked about quitting, or answering, changes nothing else.
pub spec fn Game.has_only_been_asked(self, earlier: Game) -> Bool {
  identical(self, Game { ..earlier, mode: @mode })
    and @mode is :playing | :asked_about_quitting
    and earlier.mode is :playing | :asked_about_quitting
}

// The strike that's written against at night.
fn Game.last_strike(self) -> Bearing? {
  :night(_, storm) = @phase else return none
  storm.log.last()?.spot.bearing
}

// Flags the latest strike, or takes its flag off.
pub fn Game.flag_strike(edit self) {
  claim @has_only_written(old self)

  if @last_strike() is some(strike) { @book.flag(strike) }
}

pub fn Game.pencil_last_strike(edit self, ridge: Ridge) {
  claim @has_only_written(old self)

  if @last_strike() is some(strike) { @book.pencil(strike, ridge) }
}

// The strike that's written against in the morning.
fn Game.strike_in_sight(self) -> Bearing? {
  :morning(morning) = @phase else return none
  logbook.strike_in_sight(bearings(morning.strikes), @sight.bearing)
}

// The latest note against that strike.
pub fn Game.last_wisp(self) -> Tick? { @book.entry(try @strike_in_sight()).wisps.last() }

// Pencils the sight's ridge.
pub fn Game.pencil_strike_in_sight(edit self) {
  claim @has_only_written(old self)

  if @start_writing() is some(strike) { @book.pencil(strike, @sight.ridge) }
}

pub fn Game.note_wisp(edit self) {
  claim @has_only_written(old self)

  strike = @start_writing() else return
  if @phase is :morning(morning) { @book.note_wisp(strike, morning.now) }
}

// Returns the strike in the sight, or has the sight's line say that there's none.
fn Game.start_writing(edit self) -> Bearing? {
  strike = @strike_in_sight()
  @refused = if strike is none { :no_strike } else { none }
  strike
}

// Moves the sight, which stops at the edges of the view.
pub fn Game.aim(edit self, rightward: Int, outward: Int) {
  @sight = Target {
    bearing: (@sight.bearing + rightward).clamp(0, bearing_count - 1),
    ridge: Ridge.all[(Int(@sight.ridge) + outward).clamp(0, Ridge.all.size - 1)],
  }

  @refused = none
}

// Swings the sight to the next strike's bearing, going round at the end.
pub fn Game.aim_at_mark(edit self, is_rightward: Bool) {
  // It changes ridge only to one that the player pencilled there, whether or not that's right.
  claim if @phase is :morning(morning) and not morning.strikes.is_empty() {
    @sight.ridge == (@book.entry(@sight.bearing).ridge else old @sight.ridge)
  }

  :morning(morning) = @phase else return
  direction = if is_rightward { 1 } else { -1 }
  turns = morning.strikes.map(strike => strike.spot.bearing - @sight.bearing)
  if turns.min_by(turn => (turn * direction - 1).floor_mod(bearing_count)) is some(turn) {
    @aim(turn, 0)
    if @book.entry(@sight.bearing).ridge is some(ridge) { @sight.ridge = ridge }
  }
}

// Whether the morning's only new trip is this scout's, who leaves now for the ground in the sight.
spec fn Game.has_sent(self, scout: Scout, was: Morning) -> Bool {
  @phase is :morning(morning)
    and morning.crew.trips
      == was.crew.trips
        + [Trip { scout, target: @sight, leaves: was.now, puts_out: was.can_put_out(@sight) }]
    and @refused is none
}

pub fn Game.send(edit self, scout: Scout) {
  claim @sight == old @sight
  claim if old @phase is :morning(was) {
    if was.crew.is_back(scout, was.now) {
      @has_sent(scout, was)
    } else {
      @phase == old @phase and @refused == Refusal.still_out(scout)
    }
  }

  if edit @phase is :morning(morning) {
    @refused = none
    morning.send(scout, @sight) catch _ { @refused = :still_out(scout) }
  }
}

// Sends the first scout who is ready. If none is, it's the one who is due back first who refuses.
pub fn Game.send_anyone(edit self) {
  claim @sight == old @sight
  claim if old @phase is :morning(was) and any scout: Scout { was.crew.is_back(scout, was.now) } {
    any scout: Scout { @has_sent(scout, was) }
  }

  claim if old @phase is :morning(was)
      and every scout: Scout { not was.crew.is_back(scout, was.now) } {
    @refused is some(:still_out(named))
      and was.crew.away_on(named, was.now) is some(first)
      and every scout: Scout {
        was.crew.away_on(scout, was.now) is some(trip)
          and first.due_back(was.now) <= trip.due_back(was.now)
      }
  }

  :morning(morning) = @phase else return
  soonest = Scout.all.min_by(
    scout => morning.crew.away_on(scout, morning.now)?.due_back(morning.now) else 0
  )
  @send(soonest else panic("there are scouts"))
}

pub fn Game.wind_replay(edit self, ticks: Int) {
  if edit @phase is :replay(replay) {
    replay.wind_by(ticks)
    @is_paused = true
  }
}

pub fn Game.jump_to_sighting(edit self) {
  if edit @phase is :replay(replay) {
    replay.jump_to_sighting()
    @is_paused = true
  }
}
