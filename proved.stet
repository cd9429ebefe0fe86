// Rules about any series of calls. This file is only here for its proofs.

import ./coils { Coils, Demand, Valve, Valves }
import ./laserblade { Config, Driver, Guide, Mode }
import ./mast { Strike }
import ./peaks { Peaks }
import ./units { Brightness, Time }

pub type Call =
  | flash(Time, List<u16>)
  | tick(Time)
  | set_grade(Int)
  | search_again
  | learn_again
  | set_mode(Mode)
  | set_lever(Time, Int)
  | set_crossed(Bool)

// Whatever is called, in any order, a coil is only energized in auto while the driver says that
// it's working, and soon after a flash that it accepted inside a window.
pub fn valves_need_a_timely_strike(config: Config, calls: [Call]) -> Bool {
  claim result

  var driver = Driver(config) catch _ { return true }
  var latest_timely: Time? = none
  patience = config.laser.max_missed * config.laser.longest_period() + config.laser.window_us
  for call in calls {
    invariant driver.config.laser == config.laser and driver.relies_on_nothing_after(latest_timely)

    match call {
      :flash(at, cells) => {
        is_timely = driver.window() is some(window) and window.opens <= at <= window.closes
        verdict = driver.flash(at, cells) catch _ { continue }
        if is_timely and verdict is :accepted { latest_timely = max(latest_timely else at, at) }
      }
      :tick(now) => {
        was_manual = driver.mode is :manual
        currents = driver.tick(now)
        if was_manual or (currents.raise_ma == 0 and currents.lower_ma == 0) { continue }
        if driver.status() is not :learning | :grading { return false }
        if not (latest_timely is some(at) and now - at <= patience) { return false }
      }
      :set_grade(height) => driver.set_grade(height) catch _ { continue }
      :search_again => driver.search_again()
      :learn_again => driver.learn_again()
      :set_mode(mode) => driver.set_mode(mode) catch _ { continue }
      :set_lever(at, position) => driver.set_lever(at, position) catch _ { continue }
      :set_crossed(crossed) => driver.set_crossed(crossed)
    }
  }

  true
}

// Whatever is called, a valve is only open in manual if the lever's latest report pushed the way
// that it moves the blade, with the hoses as the driver was last told. That was in the last 100 ms,
// and the lever has been centered since the start and any refusal or lapse. Auto is refused just
// while there's a push. And only asking for auto ever ends manual.
pub fn manual_obeys_the_lever(config: Config, calls: [Call]) -> Bool {
  claim result

  var driver = Driver(config) catch _ { return true }
  var push: (Time, Int)? = none, was_centered = false, is_crossed = config.valves.crossed
  for call in calls {
    invariant driver.lever_is(push, was_centered) and driver.crossed() == is_crossed

    was_manual = driver.mode is :manual
    match call {
      :set_lever(at, position) => {
        if not (-1_000 <= position <= 1_000) {
          (push, was_centered) = (none, false)
        } else if -50 <= position <= 50 {
          (push, was_centered) = (none, true)
        } else {
          push = (at, position)
        }

        driver.set_lever(at, position) catch _ {}
      }
      :tick(now) => {
        if push is some((at, _)) and (now < at or now > at + 100_000) {
          (push, was_centered) = (none, false)
        }

        currents = driver.tick(now)
        position = if was_centered and push is some((_, held)) { held } else { 0 }
        var up_ma = currents.raise_ma, down_ma = currents.lower_ma
        if is_crossed { swap(edit up_ma, edit down_ma) }
        is_unasked = (up_ma > 0 and position <= 50) or (down_ma > 0 and position >= -50)
        if driver.mode is :manual and is_unasked { return false }
      }
      :set_mode(mode) => {
        driver.set_mode(mode) catch _ {}
        if driver.mode != if push is none { mode } else { :manual } { return false }
        continue
      }
      :set_crossed(crossed) => {
        is_crossed = crossed
        driver.set_crossed(crossed)
      }
      :flash(at, cells) => _ = driver.flash(at, cells) catch _ { :noted }
      :set_grade(height) => driver.set_grade(height) catch _ {}
      :search_again => driver.search_again()
      :learn_again => driver.learn_again()
    }

    if (was_manual or push is not none) and driver.mode is :auto { return false }
  }

  true
}

// Whatever is called, the guide points the way that a lost beam left, until there's a strike at
// grade or on its far side. It's then unknown for the rest of that loss.
pub fn guide_stops_at_grade(config: Config, calls: [Call]) -> Bool {
  claim result

  var driver = Driver(config) catch _ { return true }
  var has_reached_grade = false
  for call in calls {
    invariant driver.config.mast == config.mast and driver.is_guide_blanked() == has_reached_grade

    match call {
      :flash(at, cells) => {
        if cells.size == config.mast.cell_count and config.mast.read(at, cells) is :beam(strike) {
          status = driver.status()
          if status is :lost(:under_bottom) and strike.height >= driver.grade {
            has_reached_grade = true
          }

          if status is :lost(:over_top) and strike.height <= driver.grade {
            has_reached_grade = true
          }
        }

        _ = driver.flash(at, cells) catch _ { :noted }
      }
      :tick(now) => _ = driver.tick(now)
      :set_grade(height) => driver.set_grade(height) catch _ {}
      :search_again => driver.search_again()
      :learn_again => driver.learn_again()
      :set_mode(mode) => driver.set_mode(mode) catch _ {}
      :set_lever(at, position) => driver.set_lever(at, position) catch _ {}
      :set_crossed(crossed) => driver.set_crossed(crossed)
    }

    :lost(exit) = driver.status() else {
      has_reached_grade = false
      continue
    }

    expected: Guide = match exit {
      :under_bottom if not has_reached_grade => :lower
      :over_top if not has_reached_grade => :raise
      else => :unknown
    }

    if driver.guide() != expected { return false }
  }

  true
}

// A blank guide makes no difference to a flash or a tick, so it never moves the blade or delays a
// lock.
pub fn blank_guide_keeps_ticks(edit blank: Driver, edit plain: Driver, now: Time) -> Bool {
  proved require blank.is_same_but_for_guide(plain)

  claim result and blank.is_same_but_for_guide(plain)

  blank.tick(now) == plain.tick(now)
}

pub fn blank_guide_keeps_verdicts(
  edit blank: Driver,
  edit plain: Driver,
  at: Time,
  cells: [u16],
) -> Bool {
  proved require blank.is_same_but_for_guide(plain) and cells.size == plain.config.mast.cell_count

  claim succeeds and result and blank.is_same_but_for_guide(plain)

  blank.flash(at, cells) == plain.flash(at, cells)
}

// Between one coil's current and the other's, there's always a tick with both off, and then at
// least the changeover time. So they don't overlap even if the caller writes one output before the
// other.
pub fn coils_pause_to_reverse(valves: Valves, ticks: [(Time, Demand?)]) -> Bool {
  claim result

  var coils = Coils(), was_raising = true, off_since: Time? = 0
  for (now, demand) in ticks {
    invariant was_raising == (coils.latest is :raise) and off_since == coils.off_since

    currents = coils.drive(valves, now, demand)
    if currents.raise_ma == 0 and currents.lower_ma == 0 {
      off_since = min(off_since else now, now)
      continue
    }

    has_paused = off_since is some(since) and now - since >= valves.changeover_us
    if was_raising != (currents.raise_ma > 0) and not has_paused { return false }
    was_raising = currents.raise_ma > 0
    off_since = none
  }

  true
}

// The same is true of the driver's own ticks, whatever is called between them.
pub fn driver_pauses_to_reverse(config: Config, calls: [Call]) -> Bool {
  claim result

  var driver = Driver(config) catch _ { return true }
  var latest = Valve.raise, off_since: Time? = 0
  for call in calls {
    invariant driver.latest_output() == (latest, off_since)

    match call {
      :tick(now) => {
        currents = driver.tick(now)
        if currents.raise_ma == 0 and currents.lower_ma == 0 {
          off_since = min(off_since else now, now)
          continue
        }

        valve = if currents.raise_ma > 0 { Valve.raise } else { Valve.lower }
        has_paused = off_since is some(since) and now - since >= config.valves.changeover_us
        if valve != latest and not has_paused { return false }
        (latest, off_since) = (valve, none)
      }
      :flash(at, cells) => _ = driver.flash(at, cells) catch _ { continue }
      :set_grade(height) => driver.set_grade(height) catch _ { continue }
      :search_again => driver.search_again()
      :learn_again => driver.learn_again()
      :set_mode(mode) => driver.set_mode(mode) catch _ { continue }
      :set_lever(at, position) => driver.set_lever(at, position) catch _ { continue }
      :set_crossed(crossed) => driver.set_crossed(crossed)
    }
  }

  true
}

// Whatever a driver has learned, the next run accepts it, and has no need to learn.
pub fn thresholds_can_be_saved(driver: Driver) -> Bool {
  claim succeeds and result

  next = Driver(Config { ..driver.config, thresholds: driver.thresholds() })
  next.thresholds() == driver.thresholds()
}

// Searching again closes the valves at the next tick, unless the lever is holding one open, and
// keeps what has been learned.
pub fn searching_again_closes_the_valves(edit driver: Driver, now: Time) -> Bool {
  claim result

  learned = driver.thresholds()
  driver.search_again()
  (driver.tick(now).are_off() or driver.is_lever_pushed())
    and driver.status() == :searching
    and driver.thresholds() == learned
}

// So does learning again, and the driver is then neither grading nor faulty.
pub fn learning_again_closes_the_valves(edit driver: Driver, now: Time) -> Bool {
  claim result

  driver.learn_again()
  (driver.tick(now).are_off() or driver.is_lever_pushed())
    and driver.status() is :searching | :learning | :manual | :lost(_)
}

// Flashes that aren't accepted, such as a rival's, count as a missed rotation. The next tick does
// just what it would have done in the dark.
pub fn refused_flashes_move_nothing(
  driver: Driver,
  flashes: [(Time, List<u16>)],
  now: Time,
) -> Bool {
  proved require driver.has_no_candidate()

  claim result

  var lit = copy driver, dark = copy driver
  for (at, cells) in flashes {
    invariant lit.has_no_candidate() and lit.steers_like(dark)

    verdict = lit.flash(at, cells) catch _ { continue }
    if verdict is :accepted { return true }
  }

  lit.tick(now) == dark.tick(now)
    and (lit.status(), lit.window()) == (dark.status(), dark.window())
    and (lit.beam_height(), lit.period_us()) == (dark.beam_height(), dark.period_us())
}

// Flashes outside the window make no difference to a tick, and the drivers that did and didn't see
// them still differ only in their neighbors, and after a loss in the strangers that those became.
// So that holds for every later tick too.
pub fn neighbors_never_steer(edit lit: Driver, edit dark: Driver, now: Time) -> Bool {
  proved require lit.is_like(dark)

  claim result and lit.is_like(dark)
  claim if (old lit).has_strangers_of(old dark)
      and (lit.window() is not none or (old lit).window() is none) {
    lit.has_strangers_of(dark)
  }

  lit.tick(now) == dark.tick(now)
}

// A strike that's on our beat and on course is the one that's followed, among up to 15 others that
// are clear of it, in any order and whatever rivals are known. The driver is then settled again, so
// this holds for each rotation of a crossing in turn.
pub fn our_strike_is_followed(
  edit driver: Driver,
  own: Strike,
  flashes: [(Time, List<u16>)],
  now: Time,
) -> Bool {
  spec start = old driver
  proved require driver.is_settled() and driver.awaits(own)
  proved require flashes.size <= 16
  proved require every (at, cells) in flashes {
    cells.size == driver.config.mast.cell_count
      and (driver.config.mast.read(at, cells) is not :beam(_)
        or (driver.config.mast.read(at, cells) is :beam(strike) and driver.admits(own, strike)))
  }

  proved require any (at, cells) in flashes { driver.config.mast.read(at, cells) == :beam(own) }
  proved require driver.window() is some(window)
    and window.closes < now <= own.at + driver.config.laser.shortest_period()

  claim succeeds and result
  claim driver.is_settled()

  for done, (at, cells) in flashes {
    invariant driver.steers_like(start) and driver.awaits(own) and driver.strikes().size <= done
    invariant every i in 0..done {
      driver.config.mast.read(flashes[i].0, flashes[i].1) != :beam(own) or driver.strikes().has(own)
    }

    _ = driver.flash(at, cells)
  }

  _ = driver.tick(now)
  driver.beam_height() == own.height
}

// Our laser's recent best is no less than any strike in the half minute before a loss, and owes
// nothing to one from a minute before it.
pub fn brightest_is_recent(strikes: [Strike], lost_at: Time) -> Brightness {
  proved require every i in 1..strikes.size { strikes[i - 1].at <= strikes[i].at }
  proved require every strike in strikes { strike.at <= lost_at }

  claim every strike in strikes {
    lost_at - strike.at > 30_000_000 or strike.brightness <= result
  }

  claim result == 0 or any strike in strikes {
    strike.brightness == result and lost_at - strike.at < 60_000_000
  }

  var peaks = Peaks()
  for done, strike in strikes {
    invariant peaks.has_begun(if done == 0 { 0 } else { strikes[done - 1].at })

    // Each span's peak is one of its own strikes, and no strike so far is above its span's peak.
    invariant peaks.comes_from(strikes) and every i in 0..done { peaks.covers(strikes[i]) }

    peaks.record(strike)
  }

  peaks.age(lost_at)
  peaks.brightest()
}
