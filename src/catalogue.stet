// Chooses the one element set that serves a search.
import unicode
import ./tle { ElementSet }

pub type Problem = needs_choice | no_match(Text) | several_matches(Text, numbers: List<Text>)

pub Problem is Shown {
  fn text(self) -> Text {
    match self {
      :needs_choice => "there are several satellites, so choose one with --satellite"
      :no_match(wanted) =>
        "--satellite {wanted} isn't the name or the number of any satellite there"
      :several_matches(wanted, numbers) =>
        "--satellite {wanted} matches several satellites: {numbers.join(", ")}"
    }
  }
}

// With nothing wanted, every set matches.
pub fn matches(set: ElementSet, wanted: Text?) -> Bool {
  words = wanted else return true
  tle.catalogue_number(words) == set.number
    or (set.name is some(name) and unicode.name_key(name) == unicode.name_key(words))
}

// Returns the set's place in the file.
pub fn choose(sets: [ElementSet], wanted: Text?, start: Moment) -> Int {
  // It's refused unless just one catalogue number matches, and then the set is of that number.
  claim succeeds
    == (any set in sets { matches(set, wanted) and is_all_of(set.number, sets, wanted) })
  claim if succeeds {
    0 <= result < sets.size and is_all_of(sets[result].number, sets, wanted)
  }

  claim if succeeds { is_nearest(sets, result, start) }

  number = only_match(sets, wanted)
  var best: Int? = none
  for at, set in sets {
    invariant match best {
      some(place) =>
        0 <= place < at and sets[place].number == number and is_nearest(sets[..at], place, start)
      none => every earlier in sets[..at] { earlier.number != number }
    }

    if set.number != number { continue }
    if best is some(earlier) and is_better(sets[earlier].epoch, set.epoch, start) { continue }
    best = at
  }

  best else panic("the number is from one of the sets")
}

spec fn is_all_of(number: Text, sets: [ElementSet], wanted: Text?) -> Bool {
  every set in sets {
    if matches(set, wanted) { set.number == number }
  }
}

// No set of that number is nearer. Ties go to the later epoch, and then to the last in the file.
spec fn is_nearest(sets: [ElementSet], place: Int, start: Moment) -> Bool {
  every at, other in sets {
    if other.number == sets[place].number {
      (gap, other_gap) = (micros_apart(sets[place], start), micros_apart(other, start))
      gap <= other_gap
        and (gap < other_gap or other.epoch <= sets[place].epoch)
        and (other.epoch != sets[place].epoch or at <= place)
    }
  }
}

spec fn micros_apart(set: ElementSet, start: Moment) -> Int {
  max(set.epoch.micros() - start.micros(), start.micros() - set.epoch.micros())
}

fn is_better(epoch: Moment, other: Moment, start: Moment) -> Bool {
  (gap, other_gap) =
    ((epoch.micros() - start.micros()).abs(), (other.micros() - start.micros()).abs())
  gap < other_gap or (gap == other_gap and epoch > other)
}

fn only_match(sets: [ElementSet], wanted: Text?) -> Text {
  numbers = sets.filter(set => matches(set, wanted)).map(set => copy set.number)
  if numbers.first() is some(first) and numbers.all(number => number == first) { return first }

  words = wanted else fail Problem.needs_choice
  if numbers.is_empty() { fail Problem.no_match(words) }
  fail Problem.several_matches(words, Set.of(numbers).keys())
}
