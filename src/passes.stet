// Splits time into passes, and each pass into clear and blocked stretches.
//
// Time is in whole seconds, and nothing here knows about days, so midnight can't cut a pass. The
// geometry comes in as `sight_at`, which says how the satellite is seen in a given second.

// Seconds since 1970. The range has room for every year that a date can have.
pub type Second = Int where -300_000_000_000 <= it <= 300_000_000_000

// How many seconds a pass has to stay clear, without a break, to get a card.
pub type Required = Int where it >= 1

pub type Sight = below_horizon | blocked | clear

// The seconds from `start` up to, but not including, `end`.
pub data Stretch { start: Second, end: Second, is_clear: Bool }

// The seconds from `rise` up to, but not including, `set`.
pub type Pass {
  pub readonly rise: Second,
  pub readonly set: Second,
  pub readonly stretches: List<Stretch>,
}
  claim @rise < @set and fills(@stretches, @rise, @set)

// The stretches cover `from..to` with no gap or overlap, and are clear and blocked by turns.
spec fn fills(stretches: [Stretch], from: Int, to: Int) -> Bool {
  if stretches.is_empty() { return from == to }
  stretches[0].start == from
    and stretches[stretches.size - 1].end == to
    and stretches.sum(stretch => stretch.end - stretch.start) == to - from
    and (every stretch in stretches { from <= stretch.start < stretch.end <= to })
    and every i in 1..stretches.size {
      stretches[i - 1].end == stretches[i].start
        and stretches[i - 1].is_clear != stretches[i].is_clear
    }
}

// The satellite was still up at the limit to which a pass is followed.
pub data EndlessPass {}

pub fn Stretch.seconds(self) -> Int { @end - @start }

spec fn Stretch.sight(self) -> Sight {
  if @is_clear { :clear } else { :blocked }
}

pub fn Pass.seconds(self) -> Int { @set - @rise }

pub fn Pass.clear_seconds(self) -> Int {
  @stretches.sum(stretch => if stretch.is_clear { stretch.end - stretch.start } else { 0 })
}

pub fn Pass.blocked_seconds(self) -> Int {
  @stretches.sum(stretch => if stretch.is_clear { 0 } else { stretch.end - stretch.start })
}

pub proof fn seconds_add_up(pass: Pass) {
  claim pass.clear_seconds() + pass.blocked_seconds() == pass.seconds()
}

// Returns the length of the longest unbroken clear stretch, or 0 if the whole pass is blocked.
pub fn Pass.longest_clear(self) -> Int {
  claim every stretch in @stretches {
    if stretch.is_clear { stretch.seconds() <= result }
  }

  claim result == 0
    or any stretch in @stretches { stretch.is_clear and stretch.seconds() == result }

  var longest = 0
  for stretch in @stretches {
    if stretch.is_clear { longest = max(longest, stretch.seconds()) }
  }

  longest
}

pub fn Pass.is_usable(self, required: Required) -> Bool { @longest_clear() >= required }

// Returns the passes that get cards.
pub fn usable(passes: [Pass], required: Required) -> List<Pass> {
  claim every pass in result { passes.has(pass) and pass.is_usable(required) }
  claim every pass in passes {
    if pass.is_usable(required) { result.has(pass) }
  }

  claim if is_in_order(passes) { is_in_order(result) }

  passes.filter(pass => pass.is_usable(required))
}

// A usable pass comes after just the usable ones that are before it.
pub proof fn place_among_usable(passes: [Pass], required: Required, at: Int) {
  require 0 <= at < passes.size
  claim if passes[at].is_usable(required) {
    usable(passes, required).get(passes[..at].count(pass => pass.is_usable(required))) == passes[at]
  }

  filter_join(passes[..at], passes[at..], pass => pass.is_usable(required))
}

// Whoever holds a card gets the required time with nothing in the way.
pub proof fn usable_passes_stay_clear(
  pass: Pass,
  required: Required,
  sight_at: pure fn(Int) -> Sight,
) {
  require is_faithful(pass, sight_at), pass.is_usable(required)
  claim any start in pass.rise..pass.set {
    start + required <= pass.set and stays_clear(start, required, sight_at)
  }

  longest = pass.longest_clear()
  best = pass.stretches.first_where(stretch => stretch.is_clear and stretch.seconds() == longest)
  if best is some(stretch) { prove stays_clear(stretch.start, required, sight_at) }
}

// A pass that stays clear for the required time, from any second, isn't turned down.
pub proof fn clear_passes_are_usable(
  pass: Pass,
  required: Required,
  start: Second,
  sight_at: pure fn(Int) -> Sight,
) {
  require is_faithful(pass, sight_at), pass.rise <= start <= pass.set - required
  require stays_clear(start, required, sight_at)
  claim pass.is_usable(required)

  // The stretch that holds `start` is clear, and can't end early, since the next one is blocked.
  at = stretch_holding(pass, start, pass.stretches.size - 1)
  stretch = pass.stretches[at]
  prove sight_at(start) == :clear and stretch.is_clear
  if at + 1 < pass.stretches.size { prove sight_at(pass.stretches[at + 1].start) == :blocked }
  prove stretch.end >= start + required
}

spec fn stretch_holding(pass: Pass, second: Int, last: Int) -> Int {
  require 0 <= last < pass.stretches.size, pass.rise <= second < pass.stretches[last].end
  claim 0 <= result <= last and pass.stretches[result].start <= second < pass.stretches[result].end

  if pass.stretches[last].start <= second { last } else { stretch_holding(pass, second, last - 1) }
}

pub spec fn stays_clear(start: Int, seconds: Int, sight_at: pure fn(Int) -> Sight) -> Bool {
  every second: Second {
    if start <= second < start + seconds { sight_at(second) == :clear }
  }
}

pub spec fn is_in_order(passes: [Pass]) -> Bool {
  every later in 0..passes.size {
    every earlier in 0..later { passes[earlier].set <= passes[later].rise }
  }
}

// The satellite is below the horizon just before the pass and just after it.
pub spec fn is_whole(pass: Pass, sight_at: pure fn(Int) -> Sight) -> Bool {
  sight_at(pass.rise - 1) == :below_horizon and sight_at(pass.set) == :below_horizon
}

// Every second of the pass is recorded as it's seen.
pub spec fn is_faithful(pass: Pass, sight_at: pure fn(Int) -> Sight) -> Bool {
  every stretch in pass.stretches {
    every second in stretch.start..stretch.end { sight_at(second) == stretch.sight() }
  }
}

// The satellite is above the horizon from `first` to `last`, including both.
pub spec fn stays_up(first: Int, last: Int, sight_at: pure fn(Int) -> Sight) -> Bool {
  every second: Int {
    if first <= second <= last { sight_at(second) != :below_horizon }
  }
}

// Returns each pass that has a second in `from..to`. A pass is followed for up to `overrun`
// seconds beyond either end, so that it's whole.
pub fn find(
  from: Second,
  to: Second,
  overrun: Size,
  sight_at: pure fn(Int) -> Sight,
) -> List<Pass> {
  require from < to

  // A search is only refused if a pass outlasts the overrun.
  claim if fails {
    stays_up(from - overrun - 1, from, sight_at) or stays_up(to - 1, to + overrun, sight_at)
  }

  // Each pass is whole, and is recorded as it's seen.
  claim if succeeds {
    every pass in result { is_whole(pass, sight_at) and is_faithful(pass, sight_at) }
  }

  // They're in time order, and don't overlap.
  claim if succeeds { is_in_order(result) }

  // None is lost, and none is from outside the search.
  claim if succeeds {
    every second in from..to {
      sight_at(second) == :below_horizon or any pass in result { pass.rise <= second < pass.set }
    }
  }

  claim if succeeds {
    every pass in result {
      from - overrun <= pass.rise < to and from < pass.set <= to + overrun
    }
  }

  var passes = List<Pass>()
  var next = if sight_at(from) == :below_horizon {
    from
  } else {
    rise_before(from, from - overrun, sight_at)
  }

  while next < to {
    // The search never stands in the middle of a pass, which is why each one is whole.
    invariant sight_at(next) == :below_horizon or sight_at(next - 1) == :below_horizon

    if sight_at(next) == :below_horizon {
      next += 1
    } else {
      pass = follow(next, to + overrun, sight_at)
      next = pass.set
      passes.push(pass)
    }
  }

  passes
}

// Returns the rise of the pass that's under way at `from`.
fn rise_before(from: Int, earliest: Int, sight_at: pure fn(Int) -> Sight) -> Int {
  proved require earliest <= from and sight_at(from) != :below_horizon
  claim if fails { stays_up(earliest - 1, from, sight_at) }
  claim if succeeds {
    earliest <= result <= from and sight_at(result - 1) == :below_horizon
  }

  claim if succeeds {
    every second in result..from { sight_at(second) != :below_horizon }
  }

  var rise = from
  while sight_at(rise - 1) != :below_horizon {
    if rise <= earliest { fail EndlessPass {} }
    rise -= 1
  }

  rise
}

fn follow(rise: Int, latest: Int, sight_at: pure fn(Int) -> Sight) -> Pass {
  proved require rise <= latest and sight_at(rise) != :below_horizon
  claim if fails { stays_up(rise, latest, sight_at) }
  claim if succeeds {
    result.rise == rise and result.set <= latest and sight_at(result.set) == :below_horizon
  }

  claim if succeeds { is_faithful(result, sight_at) }

  var stretches = List<Stretch>(), next = rise
  while sight_at(next) != :below_horizon {
    // The stretches leave no gap, which is why their seconds add up to the length of the pass.
    invariant fills(stretches, rise, next)
    invariant next <= latest and stays_up(rise, next - 1, sight_at)
    invariant if stretches.last() is some(last) { sight_at(next) != last.sight() }

    // What's been recorded so far is what was seen.
    invariant every stretch in stretches {
      every second in stretch.start..stretch.end { sight_at(second) == stretch.sight() }
    }

    start = next
    sight = sight_at(start)
    while sight_at(next) == sight {
      invariant start <= next <= latest
        and every second in start..next { sight_at(second) == sight }

      if next >= latest { fail EndlessPass {} }
      next += 1
    }

    stretches.push(Stretch { start, end: next, is_clear: sight == :clear })
  }

  Pass { rise, set: next, stretches }
}
