// Splits time into passes, and each pass into clear and blocked stretches.
//
// Time is in whole seconds, and nothing here knows about days, so midnight can't cut a pass. The
// geometry comes in as `sight_at`, which says how the satellite is seen in a given second.

// Seconds since 1970. The range has room for every year that a date can have.
pub type Second = Int where -300_000_000_000 <= it <= 300_000_000_000

pub type Sight = below_horizon | blocked | clear

// The seconds from `start` up to, but not including, `end`.
pub data Stretch { start: Second, end: Second, is_clear: Bool }

// The seconds from `rise` up to, but not including, `set`.
pub type Pass {
  pub readonly rise: Second,
  pub readonly set: Second,
  pub readonly stretches: List<Stretch>,
}
  // The stretches fill the pass, and are clear and blocked by turns.
  claim @rise < @set and @stretches.size > 0
  claim @stretches[0].start == @rise and @stretches[@stretches.size - 1].end == @set
  claim every stretch in @stretches { @rise <= stretch.start < stretch.end <= @set }
  claim every i in 1..@stretches.size {
    @stretches[i - 1].end == @stretches[i].start
      and @stretches[i - 1].is_clear != @stretches[i].is_clear
  }
  claim @stretches.sum(stretch => stretch.end - stretch.start) == @set - @rise

// The satellite was still up at the limit to which a pass is followed.
pub data EndlessPass {}

pub fn Stretch.seconds(self) -> Int { @end - @start }

pub fn Pass.seconds(self) -> Int { @set - @rise }

pub fn Pass.clear_seconds(self) -> Int {
  @stretches.sum(stretch => if stretch.is_clear { stretch.end - stretch.start } else { 0 })
}

pub fn Pass.blocked_seconds(self) -> Int {
  @stretches.sum(stretch => if stretch.is_clear { 0 } else { stretch.end - stretch.start })
}

pub proof fn seconds_add_up(pass: Pass) {
  claim pass.clear_seconds() + pass.blocked_seconds() == pass.seconds()
}

// The satellite is below the horizon just before the pass and just after it.
pub spec fn is_whole(pass: Pass, sight_at: pure fn(Int) -> Sight) -> Bool {
  sight_at(pass.rise - 1) == :below_horizon and sight_at(pass.set) == :below_horizon
}

// Every second of the pass is recorded as it's seen.
pub spec fn is_faithful(pass: Pass, sight_at: pure fn(Int) -> Sight) -> Bool {
  every stretch in pass.stretches {
    every second in stretch.start..stretch.end {
      sight_at(second) == if stretch.is_clear { Sight.clear } else { Sight.blocked }
    }
  }
}

// Returns each pass that has a second in `from..to`. A pass is followed for up to `overrun`
// seconds beyond either end, so that it's whole.
pub fn find(
  from: Second,
  to: Second,
  overrun: Size,
  sight_at: pure fn(Int) -> Sight,
) -> List<Pass> {
  require from < to

  // Each pass is whole, and is recorded as it's seen.
  claim if succeeds {
    every pass in result { is_whole(pass, sight_at) and is_faithful(pass, sight_at) }
  }

  // They're in time order, and don't overlap.
  claim if succeeds {
    every i in 1..result.size { result[i - 1].set <= result[i].rise }
  }

  // None is lost, and none is from outside the search.
  claim if succeeds {
    every second in from..to {
      sight_at(second) == :below_horizon or any pass in result { pass.rise <= second < pass.set }
    }
  }

  claim if succeeds {
    every pass in result { pass.rise < to and pass.set > from }
  }

  var passes = List<Pass>()
  var next = if sight_at(from) == :below_horizon {
    from
  } else {
    rise_before(from, from - overrun, sight_at)
  }

  while next < to {
    invariant sight_at(next) == :below_horizon or sight_at(next - 1) == :below_horizon
    invariant every pass in passes { is_whole(pass, sight_at) and is_faithful(pass, sight_at) }
    invariant next >= from or every second in next..=from { sight_at(second) != :below_horizon }

    if sight_at(next) == :below_horizon {
      next += 1
    } else {
      pass = follow(next, to + overrun, sight_at)
      next = pass.set
      passes.push(pass)
    }
  }

  passes
}

// Returns the rise of the pass that's under way at `from`.
fn rise_before(from: Int, earliest: Int, sight_at: pure fn(Int) -> Sight) -> Int {
  claim if succeeds { result <= from and sight_at(result - 1) == :below_horizon }
  claim if succeeds {
    every second in result..from { sight_at(second) != :below_horizon }
  }

  var rise = from
  while sight_at(rise - 1) != :below_horizon {
    if rise <= earliest { fail EndlessPass {} }
    rise -= 1
  }

  rise
}

fn follow(rise: Int, latest: Int, sight_at: pure fn(Int) -> Sight) -> Pass {
  proved require sight_at(rise) != :below_horizon
  claim if succeeds {
    result.rise == rise and sight_at(result.set) == :below_horizon
  }

  claim if succeeds { is_faithful(result, sight_at) }

  var stretches = List<Stretch>(), next = rise
  while sight_at(next) != :below_horizon {
    start = next
    sight = sight_at(start)
    while sight_at(next) == sight {
      if next >= latest { fail EndlessPass {} }
      next += 1
    }

    stretches.push(Stretch { start, end: next, is_clear: sight == :clear })
  }

  Pass { rise, set: next, stretches }
}
