// Holds a grading blade at the height of a rotating laser's plane.
//
// Give a Driver each flash that the mast sees, call its `tick` every millisecond or so, and write
// the currents that it returns to the valves' coils. It has no clock and does no I/O of its own.

pub module

must not panic

import ./beat { Beat }
import ./coils { Coils, Demand }
import ./former { Former }
import ./laser
import ./learner { Learner }
import ./lever { Lever }
import ./lock as tracking
import ./margins
import ./mast
import ./neighbors { Neighbors }
import ./peaks { Peaks }
import ./search { Search }
import ./steering
import ./strangers { Strangers }
import ./trail { Trail }
import ./units
import ./wait { Wait }

pub type Mast = mast.Mast
pub type Laser = laser.Laser
pub type Valve = coils.Valve
pub type Valves = coils.Valves
pub type Currents = coils.Currents
pub type Steering = steering.Steering
pub type Thresholds = steering.Thresholds
pub type Window = tracking.Window
pub type Exit = tracking.Exit
pub type Fault = learner.Fault

// The ranges of the numbers. Check one that comes from outside with `of`, as in `Rpm.of(n)`.
pub type Time = units.Time
pub type Micros = units.Micros
pub type Height = units.Height
pub type Microns = units.Microns
pub type Brightness = units.Brightness
pub type Milliamps = units.Milliamps
pub type CellCount = mast.CellCount
pub type CellNumber = mast.CellNumber
pub type CellPitch = mast.CellPitch
pub type Rpm = laser.Rpm
pub type Period = laser.Period
pub type Tolerance = laser.Tolerance
pub type Rotations = laser.Rotations
pub type MastSpeed = laser.MastSpeed
pub type Hertz = coils.Hertz
pub type Position = lever.Position
pub type WaitLimit = wait.WaitLimit

// In auto the laser works the valves, and in manual only the lever does.
pub type Mode = auto | manual

pub data Config {
  mast: Mast = Mast {},
  laser: Laser = Laser {},
  valves: Valves = Valves {},
  steering: Steering = Steering {},
  // What an earlier run learned. Without it, the driver learns the valves before it grades.
  thresholds: Thresholds? = none,
  start_mode: Mode = :auto,
  // Auto switches to manual after this many seconds without a lock, so that a beam that's back much
  // later can't move the blade without warning.
  max_wait_s: WaitLimit? = none,
}

pub table Misuse     | message: Str {
  window_too_wide    | "window_us has to be less than a tenth of the laser's period"
  tremor_too_strong  | "tremor_ma has to be less than half of max_ma"
  threshold_too_high | "a threshold and the tremor together have to be less than max_ma"
  grade_off_mast     | "the grade has to be at least a cell from each end of the mast"
  wrong_cell_count   | "a flash needs one reading for each of the mast's cells"
  lever_out_of_range | "the lever's position has to be from -1,000 to 1,000"
  lever_pushed       | "auto can't be chosen while the lever is pushed"
}

pub Misuse is Shown {
  fn text(self) -> Text { @message }
}

// In auto, the valves are closed unless the driver is :learning or :grading. In manual, :manual
// takes the place of those two.
pub type Status = searching | learning | grading | manual | lost(Exit) | faulty(Fault)

// Which way the blade should go, for the operator.
pub type Guide = raise | lower | on_grade | unknown

// What the driver made of a flash. This is for diagnosis, and none of them has to be handled.
pub type Verdict =
  // It didn't have the shape of a laser beam.
  | too_faint
  | too_wide
  // This cell is dead or muddy, and in the beam, so the height can't be trusted. Clean it.
  | dead_cell(CellNumber)
  // While searching: it settled nothing, two lasers could each be the site's, or it made the lock.
  | noted
  | ambiguous
  | locked
  // While locked: it was mistimed, or it gave its window a new best strike. That's itself, unless
  // it showed that an earlier one wasn't a rival's after all.
  | outside_window
  | accepted
  // Its timing was right, but it's a rival's, or a poor match for the laser that's being followed.
  | unlike_laser

// Holding grade mostly keeps the beam within this of grade, and moves it less in a rotation.
const slew_um = 5_000

type Beam = unseen | locked(tracking.Lock) | lost(tracking.Lock)

pub type Driver {
  // The settings that it was made with, but for any later `set_crossed`.
  pub readonly config: Config,
  // The height on the mast at which the beam is held.
  pub readonly grade: Height = 0,
  pub readonly mode: Mode,
  lever: Lever = Lever(),
  wait: Wait = Wait(),
  beam: Beam = :unseen,
  // Since the beam was lost, a strike has shown that it may be back at grade, or beyond.
  may_be_back_at_grade: Bool = false,
  search: Search = Search(),
  strangers: Strangers = Strangers(),
  neighbors: Neighbors = Neighbors(),
  // This outlasts a lock, and doesn't age while the beam is lost.
  peaks: Peaks = Peaks(),
  // The latest tick's time, which shows how far the clock has gone back, if it does.
  ticked_at: Time = 0,
  learner: Learner,
  coils: Coils = Coils(),
}
  // A lock only ever holds strikes that came in its open window.
  claim if @beam is :locked(lock) { lock.fits(@config.laser) }
  // The settings are ones that `new` accepts, and so are the thresholds that have been learned.
  claim @learner.fits(@config.valves)
  claim 10 * @config.laser.window_us < @config.laser.shortest_period()
  claim 2 * @config.valves.tremor_ma < @config.valves.max_ma
  // Only `learn_again` changes the thresholds once they're known.
  claim every method except [learn_again] {
    if (old self).thresholds() is not none {
      @thresholds() == (old self).thresholds() and @learner.fault() is none
    }
  }
  // Only that or a change of `crossed` clears a fault.
  claim every method except [learn_again] {
    if (old @learner).fault() is not none and @crossed() == (old self).crossed() {
      @thresholds() is none and @learner.fault() == (old @learner).fault()
    }
  }
  claim every method except [set_crossed] { @config == old @config }
  // The driver never goes from manual to auto unasked.
  claim every method except [set_mode, enter] {
    if old @mode is :manual { @mode is :manual }
  }
  claim if @lever.is_pushed() { @mode is :manual }
  // A lock or a change of mode forgets the wait.
  claim if @mode is :manual or @beam is :locked(_) { @wait.waited_us is none }
  // No trial or still second is kept through manual, so auto starts afresh.
  claim if @mode is :manual { @learner.is_idle() }
  claim if @may_be_back_at_grade { @status() is :lost(:over_top | :under_bottom) }

pub fn Driver.new(config: Config) -> Driver fails Misuse {
  claim if succeeds {
    result.mode == config.start_mode and result.wait.waited_us is none
  }

  // Wider windows would take in most stray flashes, and the search couldn't tell trains apart.
  if 10 * config.laser.window_us >= config.laser.shortest_period() { fail :window_too_wide }
  if 2 * config.valves.tremor_ma >= config.valves.max_ma { fail :tremor_too_strong }

  if config.thresholds is some(saved) {
    highest = max(saved.raise_ma, saved.lower_ma)
    if highest + config.valves.tremor_ma >= config.valves.max_ma { fail :threshold_too_high }
  }

  Driver { config, mode: config.start_mode, learner: Learner(config.thresholds) }
}

// Reports a flash, with the peak reading of each cell from the bottom up. Report flashes in order,
// each before the first tick that's later than it.
pub fn Driver.flash(edit self, at: Time, cells: [u16]) -> Verdict fails Misuse {
  claim never allocates
  claim terminates
  claim fails == (cells.size != @config.mast.cell_count)

  // No flash changes the mode, the lever or the learner, and only a lock ends the wait.
  claim @mode == old @mode and @lever == old @lever and @learner == old @learner
  claim @wait == old @wait or (succeeds and result is :locked)

  // A flash outside the window changes nothing but what's known of the neighbors.
  claim if (old self).window() is some(expected) and (at < expected.opens or at > expected.closes) {
    identical(self, Driver { ..old self, neighbors: @neighbors })
  }

  // A flash with a dead cell next to its brightest leaves no trace, wherever it comes.
  claim if any cell in 0..cells.size { @config.mast.is_dead_by_peak(cells, cell) } {
    identical(self, old self)
  }

  // Inside the window, it only changes which strike will be used, if any, when that closes.
  claim if old @beam is :locked(before) {
    @beam is :locked(after)
      and identical(self, Driver { ..old self, beam: @beam, neighbors: @neighbors })
      and after.is_on_course_of(before)
      and (after.missed, after.exit) == (before.missed, before.exit)
      and (succeeds and result is :accepted
        or after.candidate is none
        or after.candidate == before.candidate)
  }

  // That can only be a strike that the mast saw in this window.
  claim if succeeds and result is :accepted {
    @beam is :locked(lock) and lock.candidate is some(strike) and @strikes().has(strike)
  }

  claim every strike in @strikes() {
    (old self).strikes().has(strike) or (succeeds and @config.mast.read(at, cells) == :beam(strike))
  }

  // A rival's strike that's the first in its window isn't accepted, unless it shows that a jump was
  // to the wrong light.
  claim if succeeds and (old self).is_lone_rival(at, cells) {
    result is :unlike_laser and @has_no_candidate()
  }

  // Nor is a neighbor's.
  claim if succeeds and (old self).is_lone_neighbor(at, cells) {
    result is :unlike_laser and @has_no_candidate()
  }

  // A lost beam stays lost, with the same exit, until a strike makes a lock.
  claim if old @beam is :lost(before) and (fails or result is not :locked) {
    @status() == :lost(before.exit)
  }

  // Until then, any strike at grade, or on the far side of it from the exit, blanks the guide.
  claim if succeeds and result is not :locked and @config.mast.read(at, cells) is :beam(strike) {
    @may_be_back_at_grade
      == (old @may_be_back_at_grade
        or (@status() is :lost(:under_bottom) and strike.height >= @grade)
        or (@status() is :lost(:over_top) and strike.height <= @grade))
  } else if fails or result is not :locked {
    @may_be_back_at_grade == old @may_be_back_at_grade
  }

  // A new lock starts from this strike alone, and keeps nothing of an earlier exit.
  claim if succeeds and result is :locked {
    @beam is :locked(lock)
      and @config.mast.read(at, cells) == :beam(lock.course.last)
      and (lock.course.drift, lock.is_confirmed) == (0, false)
      and lock.exit == tracking.exit_toward(@config.mast, lock.course.last.height)
  }

  // After a loss, that strike is from half as bright as ours was then, to twice its recent best.
  claim if succeeds and result is :locked and old @beam is :lost(before) {
    @beam is :locked(lock)
      and 2 * lock.course.last.brightness >= before.course.brightness
      and lock.course.last.brightness <= 2 * max(before.course.brightness, (old @peaks).brightest())
  }

  // No stranger's strike makes one.
  claim if succeeds and (old @strangers).rules_out(@config.laser, at) { result is not :locked }

  if cells.size != @config.mast.cell_count { fail :wrong_cell_count }
  reading = @config.mast.read(at, cells)
  if @beam is :locked(lock) and not lock.window(@config.laser).has(at) {
    if reading is :beam(strike) { @offer_to_neighbors(strike) }
    return :outside_window
  }

  match reading {
    :beam(strike) if @beam is :locked(_) => @offer_to_lock(strike)
    :beam(strike) => @offer_to_search(strike)
    :too_faint => :too_faint
    :too_wide => :too_wide
    :dead_cell(cell) => :dead_cell(cell)
  }
}

// Takes a strike that's outside a lock's window. This and the next two are inline because `flash`
// measured slower without that.
inline fn Driver.offer_to_neighbors(edit self, strike: mast.Strike) {
  :locked(lock) = @beam else return
  is_guess = lock.missed > 0 or @is_slewing()
  @neighbors.watch(@config.laser, strike, lock.height_at(strike.at), is_guess)
}

// Takes a strike that's inside a lock's window.
inline fn Driver.offer_to_lock(edit self, strike: mast.Strike) -> Verdict {
  proved require @window() is some(window) and window.has(strike.at)

  is_slewing = @is_slewing()
  :locked(lock) = edit @beam else return :outside_window
  arrival =
    @neighbors.track_in_window(@config.laser, lock.forecast(@config.laser), strike, is_slewing)
  is_best = lock.offer(@config.laser, arrival, is_slewing)
  if is_best { :accepted } else { :unlike_laser }
}

// Takes a strike while there's no lock.
inline fn Driver.offer_to_search(edit self, strike: mast.Strike) -> Verdict {
  proved require @beam is not :locked(_)

  // A blade can cross the whole mast too fast for a lock, so even a stranger counts here.
  if @beam is :lost(lock) and is_back_at_grade(lock.exit, strike.height, @grade) {
    @may_be_back_at_grade = true
  }

  // The search never sees a stranger, so it can neither choose one nor be held up by one.
  ours: Former? = if @beam is :lost(lock) { lock.former(@peaks) } else { none }
  is_strange = @track_strangers(ours, strike)
  if is_strange { return :noted }

  match @search.offer(@config.laser, strike, ours) {
    :nothing => :noted
    :ambiguous => :ambiguous
    :found(period) => {
      // A light that appeared after the watch for strangers still has to match the lost laser.
      if ours is some(former) and not former.recognizes(strike, period) { return :unlike_laser }
      @beam = :locked(tracking.Lock(@config.mast, strike, period))
      @may_be_back_at_grade = false
      @neighbors.catch_up(@config.laser, @search, strike, period)
      @peaks.record(strike)
      @wait = Wait()
      :locked
    }
  }
}

// Whether the valves may be moving the mast so fast that its course doesn't say where ours will
// strike next. The driver doesn't know how fast they are.
fn Driver.is_slewing(self) -> Bool {
  :locked(lock) = @beam else return false
  if @coils.off_since is some(since) and since < lock.course.last.at - 2 * lock.course.period {
    return false
  }

  @mode is :manual
    or max((lock.course.last.height - @grade).abs(), lock.course.drift.abs()) > slew_um
}

// Whether a beam that left this way would have to reach grade, to strike at this height.
fn is_back_at_grade(exit: Exit, height: Height, grade: Height) -> Bool {
  match exit {
    :over_top => height <= grade
    :under_bottom => height >= grade
    :vanished => false
  }
}

// Carries the strangers and the neighbors on through a strike while there's no lock, and returns
// whether it may be a stranger's.
fn Driver.track_strangers(edit self, ours: Former?, strike: mast.Strike) -> Bool {
  former = ours else return @strangers.offer(@config.laser, strike)
  owner = @neighbors.track_in_block(@config.laser, former, strike)
  is_followed = @strangers.offer(@config.laser, strike, is_passer: owner is :passer)

  // A neighbor is still followed at its own speed, so one that slips its trail gets another.
  if owner is :lookalike and not is_followed {
    @strangers.add(Trail(strike, former.period).as_stranger(former, strike.at))
  }

  is_followed or owner is not :unknown
}

// Returns the currents to apply until the next tick.
pub fn Driver.tick(edit self, now: Time) -> Currents {
  claim never allocates
  claim terminates
  claim result.raise_ma <= @config.valves.max_ma and result.lower_ma <= @config.valves.max_ma

  // In auto, a coil is only energized on the word of a recent strike that came in a window.
  claim if old @mode is :auto and not result.are_off() {
    @status() is :learning | :grading
      and @beam is :locked(held)
      and held.is_confirmed
      and now - held.course.last.at
        <= @config.laser.max_missed * @config.laser.longest_period() + @config.laser.window_us
  }

  // In manual, a valve gets what the lever asks for, unless it has to wait to reverse. No light
  // makes any difference.
  claim if @mode is :manual {
    every valve: Valve {
      if @lever.due_ma(@config.valves, @thresholds(), valve) is some(due) {
        (result.of_valve(valve) - due).abs() <= @config.valves.tremor_ma
          or (result.are_off() and not (old @coils).is_ready(@config.valves, now, valve))
      } else {
        result.of_valve(valve) == 0
      }
    }
  }

  // A tick only leaves auto by completing the wait, which is its steps forward without a lock.
  claim if old @mode is :auto and @beam is not :locked(_) and @config.max_wait_s is some(limit_s) {
    waited_us = if old @wait.waited_us is some(so_far) {
      so_far + max(now - old @ticked_at, 0)
    } else {
      0
    }

    if waited_us >= 1_000_000 * limit_s {
      @mode is :manual
    } else {
      @mode is :auto and @wait.waited_us == waited_us
    }
  } else {
    @mode == old @mode
  }

  claim @ticked_at == now

  // While grading, a high beam raises the blade and a low one lowers it, and never the reverse.
  claim if @beam is :locked(held) and @status() is :grading {
    every valve: Valve {
      if result.of_valve(valve) > 0 {
        steering.errors(held, @grade, @config.valves.lifts(valve)).most
          > @config.steering.deadband_um
      }
    }
  }

  // So through crossed hoses, the lower coil never lifts a blade that's high and staying high, and
  // the raise coil never drops one that's low and staying low.
  claim if @crossed() and @beam is :locked(held) and @status() is :grading {
    (first, later) = (held.course.last.height, held.course.last.height + 2 * held.course.drift)
    (result.lower_ma == 0 or max(first, later) > @grade)
      and (result.raise_ma == 0 or min(first, later) < @grade)
  }

  // Off grade, that valve does get its current, unless it has to wait to reverse.
  claim if old @mode is :auto
      and @beam is :locked(held)
      and held.is_confirmed
      and (old self).thresholds() is some(known) {
    every valve: Valve {
      if @config.steering.least_demand(@config.valves, known, held, @grade, valve) is some(least)
          and (old @coils).is_ready(@config.valves, now, valve) {
        result.of_valve(valve) >= @config.valves.least_current(least)
      }
    }
  }

  // And it gets no more than the error calls for, so a small or stale one can't throw the blade.
  claim if old @mode is :auto
      and @beam is :locked(held)
      and (old self).thresholds() is some(known) {
    every valve: Valve {
      result.of_valve(valve)
        <= @config.steering.most_demand(@config.valves, known, held, @grade, valve)
          + @config.valves.tremor_ma
    }
  }

  // While learning, the valve gets the trial's current, and only if the last rotation had a strike.
  claim if @beam is :locked(held) and @status() is :learning {
    every valve: Valve {
      if result.of_valve(valve) > 0 {
        held.missed == 0
          and @learner.demand() is some(trial)
          and trial.valve == valve
          and result.of_valve(valve) <= trial.current_ma + @config.valves.tremor_ma
      }
    }
  }

  claim if @beam is :locked(held)
      and held.is_confirmed
      and held.missed == 0
      and @learner.demand() is some(trial) {
    not (old @coils).is_ready(@config.valves, now, trial.valve)
      or result.of_valve(trial.valve) >= @config.valves.least_current(trial.current_ma)
  }

  // Nothing is learned in manual.
  claim if old @mode is :manual { @learner == old @learner }

  // In auto, the learner is shown each strike that's used, and a lost beam ends its trial.
  claim if old @beam is :locked(before)
      and @beam is :locked(held)
      and held.course.last != before.course.last {
    old @mode is :manual
      or (old self).thresholds() is not none
      or @learner
        == (old @learner).after(@config.valves, @grade, held.course.last, held.course.period)
  }

  claim if old @beam is :locked(_) and @beam is :lost(_) { @learner.demand() is none }

  // A window with no usable strike moves nothing, and says nothing of the exit.
  claim if old @beam is :locked(before) and before.candidate is none {
    @beam is :locked(after) | :lost(after)
      and after.is_on_course_of(before)
      and after.exit == before.exit
  }

  // Otherwise the window's best strike decides the height and the exit, once the window has closed.
  claim if old @beam is :locked(before) and before.candidate is some(strike) {
    @beam is :locked(after) | :lost(after)
      and if now <= before.window(@config.laser).closes {
        identical(after, before)
      } else {
        after.has_used(strike, before, @config.laser, @config.mast)
          or after.has_doubted(strike, before, @config.laser, @config.mast)
      }
  }

  // The window is the first that hasn't closed, so the count of missed rotations is the true one.
  claim if old @beam is :locked(before) and @beam is :locked(held) {
    now <= held.window(@config.laser).closes
      and (held.missed == 0
        or now > held.window(@config.laser).closes - held.course.period
        or identical(held, before))
  }

  // With no new strike, the beam is lost just when the last of the allowed windows has closed.
  claim if old @beam is :locked(lock) and lock.candidate is none {
    if now
        > lock.course.last.at
          + @config.laser.max_missed * lock.course.period
          + @config.laser.window_us {
      (result.are_off() or old @mode is :manual) and @status() == :lost(lock.exit)
    } else if now >= lock.course.last.at {
      @beam is :locked(_)
    }
  }

  // The tick that loses the beam starts the watch for strangers, on the beat of the last strike.
  claim if old @beam is :locked(_) and @beam is :lost(final) and now >= old @ticked_at {
    @strangers.beat == Beat { origin: final.course.last.at, period: final.course.period }
      and @strangers.watch_ends == now + 3 * final.course.period
  }

  // It also makes a stranger of every rival.
  claim if old @beam is :locked(_) and @beam is :lost(final) {
    final.rivals.are_all_in(@strangers, final.former(@peaks), now)
  }

  // And of every neighbor, unless the clock has gone back.
  claim if old @beam is :locked(_) and @beam is :lost(final) and now >= old @ticked_at {
    (old @neighbors).are_all_in(@strangers, @config.laser, final.former(@peaks), now)
  }

  claim if old @beam is :unseen { @status() == :searching }
  claim if old @beam is :lost(before) { @status() == :lost(before.exit) }

  if now < @ticked_at - margins.clock_step(@config.laser) {
    @strangers.lose_track(@ticked_at, now)
    @neighbors = Neighbors()
    @peaks.rewind(@ticked_at, now)
  }

  progress = @follow_beam(now)
  if @mode is :auto and @beam is not :locked(_) and @config.max_wait_s is some(limit_s) {
    if @wait.tick(limit_s, @ticked_at, now) { @enter(:manual) }
  }

  @lever.age(now)
  demand = match @mode {
    :auto => @auto_demand(progress, now)
    :manual => @lever.demand(@config.valves, @thresholds())
  }

  @ticked_at = now
  @coils.drive(@config.valves, now, demand)
}

fn Driver.follow_beam(edit self, now: Time) -> tracking.Progress {
  :locked(lock) = edit @beam else return :no_news
  progress = lock.advance(@config.laser, @config.mast, now)
  if progress is :struck { @peaks.record(lock.last_sure()) }
  if progress is :lost {
    @beam = :lost(lock)
    @begin_block(now)
  }

  progress
}

// Runs at the tick that loses the beam. It's kept apart so that the other ticks stay fast.
fn Driver.begin_block(edit self, now: Time) {
  :lost(lock) = @beam else return

  // If it's the clock that has gone back, the beat goes back with it.
  origin = lock.course.last.at - max(@ticked_at - now, 0)
  @strangers.watch(Beat { origin, period: lock.course.period }, now)
  @peaks.age(now)
  @neighbors.hand_over(edit @strangers, @config.laser, lock.former(@peaks), now)
  lock.rivals.hand_over(edit @strangers, lock.former(@peaks), now)
  @learner.interrupt()
}

fn Driver.auto_demand(edit self, progress: tracking.Progress, now: Time) -> Demand? {
  proved require @mode is :auto

  :locked(lock) = @beam else return none
  if not lock.is_confirmed { return none }
  if @learner.thresholds() is some(thresholds) {
    return @config.steering.demand(@config.valves, thresholds, lock, @grade, now)
  }

  if progress is :struck {
    @learner.observe(@config.valves, @grade, lock.course.last, lock.course.period)
  }

  // A trial pauses while the beam is hidden, since nothing would see the blade move.
  if lock.missed == 0 { @learner.demand() } else { none }
}

// Switches between auto and manual. The valves follow at the next tick.
pub fn Driver.set_mode(edit self, mode: Mode) fails Misuse {
  claim fails == (mode is :auto and (old @lever).is_pushed())

  // It changes nothing else but a trial or a wait, and nothing at all if that's the mode already.
  claim if succeeds {
    identical(self, Driver { ..old self, mode, wait: @wait, learner: @learner })
  }

  claim @learner.knows_as_much_as(old @learner)
  claim if fails or mode == old @mode { identical(self, old self) } else { @wait.waited_us is none }

  if mode is :auto and @lever.is_pushed() { fail :lever_pushed }
  @enter(mode)
}

fn Driver.enter(edit self, mode: Mode) {
  proved require mode is :manual or not @lever.is_pushed()

  if mode == @mode { return }
  @learner.interrupt()
  @wait = Wait()
  @mode = mode
}

// Reports the lever's position, from -1,000 to 1,000, where positive raises. Beyond 50 either way
// it's pushed, which switches to manual. A push lapses after 100 ms, so report it more often.
pub fn Driver.set_lever(edit self, at: Time, position: Int) fails Misuse {
  claim never allocates
  claim terminates
  claim succeeds == (position.abs() <= 1_000)
  claim @mode == if 50 < position.abs() <= 1_000 { :manual } else { old @mode }

  // It changes nothing else, except that a switch to manual ends a trial or a wait.
  claim identical(self, Driver {
    ..old self,
    lever: @lever,
    mode: @mode,
    wait: @wait,
    learner: @learner,
  })

  claim @learner.knows_as_much_as(old @learner)
  claim if @mode == old @mode { @learner == old @learner and @wait == old @wait }

  in_range = Position.of(position) else {
    @lever.distrust()
    fail :lever_out_of_range
  }

  if lever.is_push(in_range) { @enter(:manual) }
  @lever.report(at, in_range)
}

// Sets where on the mast the beam is held. A higher mark makes a deeper cut.
pub fn Driver.set_grade(edit self, height_um: Int) fails Misuse {
  claim succeeds == (height_um.abs() + @config.mast.cell_pitch_um <= @config.mast.top())
  claim identical(self, if succeeds { Driver { ..old self, grade: height_um } } else { old self })

  limit = @config.mast.top() - @config.mast.cell_pitch_um
  if not (-limit <= height_um <= limit) { fail :grade_off_mast }
  @grade = height_um
}

// Says whether the hoses are crossed, so that the lower coil raises the blade. The valves follow at
// the next tick. Unless both thresholds are known, a change starts learning afresh.
pub fn Driver.set_crossed(edit self, crossed: Bool) {
  claim @config == Config { ..old @config, valves: Valves { ..old @config.valves, crossed } }

  // It changes nothing else but unfinished learning, and nothing at all if that's the setting
  // already.
  claim identical(self, Driver { ..old self, config: @config, learner: @learner })
  claim if crossed == (old self).crossed() or (old self).thresholds() is not none {
    @learner == old @learner
  } else {
    @learner == Learner(none)
  }

  if crossed == @crossed() { return }
  @config.valves.crossed = crossed
  if @thresholds() is none { @learn_again() }
}

pub fn Driver.crossed(self) -> Bool { @config.valves.crossed }

// Forgets the laser and all the other lights, and in auto closes the valves until a laser is found.
// A lost beam is otherwise only taken up again if it looks as it did and can be told from the
// strangers, so call this when the laser is changed or the machine has moved far.
pub fn Driver.search_again(edit self) {
  // It knows no more of the lights than a new driver, and keeps all else but a trial in progress.
  claim identical(self, Driver {
    config: old @config,
    grade: old @grade,
    mode: old @mode,
    lever: old @lever,
    wait: old @wait,
    ticked_at: old @ticked_at,
    coils: old @coils,
    learner: @learner,
  })

  claim @status() == :searching and @learner.demand() is none

  @beam = :unseen
  @may_be_back_at_grade = false
  @search = Search()
  @strangers = Strangers()
  @neighbors = Neighbors()
  @peaks = Peaks()
  @learner.interrupt()
}

// Forgets the thresholds and any fault, and learns the valves afresh.
pub fn Driver.learn_again(edit self) {
  // It knows no more of the valves than a new driver, and keeps all else, the lock included.
  claim identical(self, Driver { ..old self, learner: Learner(none) })
  claim @thresholds() is none
  claim if @window() is none { @status() == (old self).status() }
  claim if @window() is not none {
    @status() == if @mode is :auto { :learning } else { :manual }
  }

  @learner = Learner(none)
}

// This is none until both valves are known. Save it for the next run's Config.
pub fn Driver.thresholds(self) -> Thresholds? { @learner.thresholds() }

pub fn Driver.status(self) -> Status {
  match @beam {
    :unseen => :searching
    :lost(lock) => :lost(lock.exit)
    :locked(_) if @learner.fault() is some(fault) => :faulty(fault)
    :locked(_) if @mode is :manual => :manual
    :locked(_) if @thresholds() is not none => :grading
    :locked(_) => :learning
  }
}

// Which way the blade should go, in either mode. A beam that's high on the mast means a low blade.
// While the beam is lost, this points the way that it left, until any light strikes at grade or
// beyond.
pub fn Driver.guide(self) -> Guide {
  spec deadband = @config.steering.deadband_um
  claim if @beam_height() is some(height) {
    (result is :raise) == (height > @grade + deadband)
      and (result is :lower) == (height < @grade - deadband)
      and result is not :unknown
  } else if @may_be_back_at_grade {
    result is :unknown
  } else {
    (result is :raise) == (@status() is :lost(:over_top))
      and (result is :lower) == (@status() is :lost(:under_bottom))
      and result is not :on_grade
  }

  match @beam {
    :unseen => :unknown
    :lost(_) if @may_be_back_at_grade => :unknown
    :lost(lock) => match lock.exit {
      :over_top => :raise
      :under_bottom => :lower
      :vanished => :unknown
    }
    :locked(lock) if (lock.course.last.height - @grade).abs() <= @config.steering.deadband_um =>
      :on_grade
    :locked(lock) => if lock.course.last.height > @grade { :raise } else { :lower }
  }
}

// When the next strike is expected. This and the next two are none unless the driver has a lock.
pub fn Driver.window(self) -> Window? {
  // The window has the set width, and is a whole number of rotations after the last strike.
  claim if @beam is :locked(held) {
    result is some(window)
      and window.closes - window.opens == 2 * @config.laser.window_us
      and window.opens + @config.laser.window_us
        == held.course.last.at + (held.missed + 1) * held.course.period
  }

  if @beam is :locked(lock) { lock.window(@config.laser) } else { none }
}

pub fn Driver.period_us(self) -> Int? {
  if @beam is :locked(lock) { lock.course.period } else { none }
}

// Where the latest accepted strike hit the mast.
pub fn Driver.beam_height(self) -> Height? {
  if @beam is :locked(lock) { lock.course.last.height } else { none }
}

// For proofs: no strike that may steer came after the given time.
internal spec fn Driver.relies_on_nothing_after(self, time: Time?) -> Bool {
  :locked(lock) = @beam else return true
  latest = time else return not lock.is_confirmed and lock.candidate is none
  if lock.candidate is some(strike) and strike.at > latest { return false }
  not lock.is_confirmed or lock.course.last.at <= latest
}

// For proofs: the valve that was driven last, and when that ended, if it has.
internal spec fn Driver.latest_output(self) -> (Valve, Time?) { (@coils.latest, @coils.off_since) }

// For proofs: the lever's latest report was a push, which hasn't lapsed.
internal fn Driver.is_lever_pushed(self) -> Bool { @lever.is_pushed() }

// For proofs: the push that's in force, as its time and position, and whether it may open a valve.
internal spec fn Driver.lever_is(self, push: (Time, Int)?, is_trusted: Bool) -> Bool {
  @lever.is_trusted == is_trusted
    and if @lever.push is some(held) {
      push is some((at, position)) and (at, position) == (held.at, held.position)
    } else {
      push is none
    }
}

// For proofs: a strike has blanked the guide since the beam was lost.
internal spec fn Driver.is_guide_blanked(self) -> Bool { @may_be_back_at_grade }

// For proofs: the two differ in nothing but that.
internal spec fn Driver.is_same_but_for_guide(self, other: Driver) -> Bool {
  identical(self, Driver { ..other, may_be_back_at_grade: @may_be_back_at_grade })
}

// For claims: the driver has a lock, and no strike to use when its window closes.
internal spec fn Driver.has_no_candidate(self) -> Bool {
  @beam is :locked(lock) and lock.candidate is none
}

// For claims: the flash is a rival's, and the first strike in the window.
internal spec fn Driver.is_lone_rival(self, at: Time, cells: [u16]) -> Bool {
  @beam is :locked(lock)
    and lock.window(@config.laser).has(at)
    and cells.size == @config.mast.cell_count
    and @config.mast.read(at, cells) is :beam(strike)
    and lock.is_lone_rival(@config.laser, strike)
    and not lock.is_back_on_course(@config.laser, strike)
}

// For claims: the flash is a neighbor's, and the first strike in the window.
internal spec fn Driver.is_lone_neighbor(self, at: Time, cells: [u16]) -> Bool {
  @beam is :locked(lock)
    and lock.window(@config.laser).has(at)
    and cells.size == @config.mast.cell_count
    and @config.mast.read(at, cells) is :beam(strike)
    and lock.is_lone_stray(@config.laser, strike)
    and @neighbors.is_due(@config.laser, lock.forecast(@config.laser), strike)
}

// For proofs: the two differ only in what they know of the neighbors and the strangers.
internal spec fn Driver.is_like(self, other: Driver) -> Bool {
  identical(self, Driver { ..other, neighbors: @neighbors, strangers: @strangers })
}

internal spec fn Driver.has_strangers_of(self, other: Driver) -> Bool {
  identical(@strangers, other.strangers)
}

// For proofs: the two have locks, and differ only in what those have been offered.
internal spec fn Driver.steers_like(self, other: Driver) -> Bool {
  @beam is :locked(lock)
    and other.beam is :locked(other_lock)
    and lock.is_on_course_of(other_lock)
    and (lock.missed, lock.exit) == (other_lock.missed, other_lock.exit)
    and (@config, @grade, @mode, @lever, @wait, @learner, @coils)
      == (
        other.config,
        other.grade,
        other.mode,
        other.lever,
        other.wait,
        other.learner,
        other.coils,
      )
}

// For proofs: the driver has a lock with nothing in its window yet, and is in no doubt after a
// jump.
internal spec fn Driver.is_settled(self) -> Bool { @beam is :locked(lock) and lock.is_settled() }

// For proofs: the strike is where and when our laser's should be, and nothing has outdone it.
internal spec fn Driver.awaits(self, own: mast.Strike) -> Bool {
  @beam is :locked(lock) and lock.awaits(@config.laser, own)
}

// For proofs: the strike is that one, or is 15 mm or more from it and clearly off our beat.
internal spec fn Driver.admits(self, own: mast.Strike, strike: mast.Strike) -> Bool {
  @beam is :locked(lock) and lock.admits(@config.laser, own, strike)
}

// For claims: the strikes in the window that's open.
internal spec fn Driver.strikes(self) -> [mast.Strike] {
  if @beam is :locked(lock) { lock.open.strikes() } else { [] }
}
