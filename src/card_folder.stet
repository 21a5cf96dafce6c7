// The folder that the cards are saved in. It holds one run's cards at a time, since a card that's
// left from another orbit or skyline would send the students out for nothing.
import io
import ./card
import ./local_time { is_in_calendar }
import ./passes { Pass }
import ./search { Search }

pub data HasEarlierCards {}

pub fn save(folder: Path, search: Search, found: [Pass], may_replace: Bool) {
  proved require passes.is_in_order(found) and every pass in found { is_in_calendar(pass.rise) }

  // No card is drawn for a pass that's too short of clear time.
  claim before card.draw(_, pass, _, _) { pass.is_usable(search.required) }

  // The usable passes are saved in order, each once, and numbered from 1.
  claim before save_card(into, of, pass, number, total) {
    identical(into, folder)
      and identical(of, search)
      and number == save_card.calls.size + 1
      and total == passes.usable(found, search.required).size
      and passes.usable(found, search.required).get(number - 1) == pass
  }

  // No card is saved over another.
  claim before save_card(_, _, pass, _, _) {
    every save_card(_, _, earlier, _, _) returned _ {
      card.file_name(earlier, search.zone) != card.file_name(pass, search.zone)
    }
  }

  // None is left out, unless the call fails.
  claim if succeeds {
    save_card.calls.size == passes.usable(found, search.required).size and save_card never failed
  }

  // Nothing is deleted unless the user asked for that, and then only old cards.
  claim if not may_replace { io.remove never called }
  claim before io.remove(path, _) {
    save_card never called
      and any card.is_file_name(name) returned true { identical(path, path_in(folder, name)) }
  }

  // Nor is a card saved beside an old one, or over it.
  claim before save_card(_, _, _, _, _) {
    any io.list_names(listed) returned names {
      identical(listed, folder) and has_removed_cards(folder, names)
    }
  }

  // There's no other way to lose a file, such as a rename or the removal of a whole folder.
  claim never uses files except [files.read, io.make_folders, io.lock, io.remove, save_card]

  io.make_folders(folder)
  _lock = io.lock("{folder}/")

  // The old cards go first, so that a run that's interrupted can't leave a mixture.
  names_there = io.list_names(folder)
  for at, name in names_there {
    invariant has_removed_cards(folder, names_there[..at])

    if not card.is_file_name(name) { continue }
    if not may_replace { fail HasEarlierCards {} }
    io.remove(path_in(folder, name))
  }

  usable = passes.usable(found, search.required)
  for index, pass in usable {
    invariant every save_card(_, _, earlier, _, _) returned _ { usable[..index].has(earlier) }

    prove every earlier in usable[..index] {
      card.file_name(earlier, search.zone) != card.file_name(pass, search.zone)
    } by {
      card.names_differ(earlier, pass, search.zone)
    }

    save_card(folder, search, pass, index + 1, usable.size)
  }
}

spec fn has_removed_cards(folder: Path, names: [Text]) -> Bool {
  every name in names {
    not card.is_file_name(name)
      or any io.remove(path, _) returned _ { identical(path, path_in(folder, name)) }
  }
}

fn save_card(folder: Path, search: Search, pass: Pass, number: Int, total: Int) {
  // What's saved is this pass's card, under this pass's name.
  claim before io.save(path, contents, _) {
    identical(path, path_in(folder, card.file_name(pass, search.zone)))
      and contents == card.draw(search, pass, number, total).bytes
  }

  claim if succeeds { io.save returned _ }
  claim never uses files except [io.save]

  svg = card.draw(search, pass, number, total)
  io.save(path_in(folder, card.file_name(pass, search.zone)), svg)
}

fn path_in(folder: Path, name: Str) -> Path { "{folder}/{name}" }
