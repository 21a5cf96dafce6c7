// One search: where and when to look, and the passes that it finds.
import ./hours { Hours }
import ./local_time { Zone }
import ./passes { Pass, Required, Second }
import ./sky { Sky }

// How far beyond either end of the search a pass is followed. There has to be a limit, since a
// geostationary satellite never sets.
pub const overrun_days = 7

pub data Search {
  sky: Sky,
  zone: Zone,
  from: Second,
  to: Second,
  hours: Hours? = none,
  required: Required,
} where from < to

pub fn Search.find_passes(self) -> List<Pass> {
  // These say of the real sky and the search's own ends what `passes.find` says of any.
  claim if succeeds {
    every pass in result {
      passes.is_whole(pass, second => @sky.sight_at(second))
        and passes.is_faithful(pass, second => @sky.sight_at(second))
        and pass.rise < @to
        and pass.set > @from
    }
  }

  claim if succeeds { passes.is_in_order(result) }
  claim if succeeds {
    every second in @from..@to {
      @sky.sight_at(second) == :below_horizon
        or any pass in result { pass.rise <= second < pass.set }
    }
  }

  // It's refused if, and only if, the satellite stays up for over a week beyond one end.
  claim if succeeds {
    every pass in result { @from - 604_800 <= pass.rise and pass.set <= @to + 604_800 }
  }

  claim if fails {
    passes.stays_up(@from - 604_801, @from, second => @sky.sight_at(second))
      or passes.stays_up(@to - 1, @to + 604_800, second => @sky.sight_at(second))
  }

  passes.find(@from, @to, overrun_days * 86_400, second => @sky.sight_at(second))
}

// Returns the passes that have a second in both the search and its hours. None is cut short.
pub fn Search.keep_to_hours(self, take found: List<Pass>) -> List<Pass> {
  claim if @hours is none { result == found }
  claim every pass in result { found.has(pass) }
  claim if passes.is_in_order(found) { passes.is_in_order(result) }
  claim if @hours is some(daily_hours) {
    every pass in found {
      result.has(pass) == any second in pass.rise..pass.set {
        @from <= second < @to and daily_hours.include(@zone, second)
      }
    }
  }

  daily_hours = @hours else return found
  found.filter(pass => daily_hours.overlap(@zone, max(pass.rise, @from), min(pass.set, @to)))
}
