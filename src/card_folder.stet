// The folder that the cards are saved in. It holds one run's cards at a time, since a card that's
// left from another orbit or skyline would send the students out for nothing.
import io
import ./card
import ./passes { Pass }
import ./schedule { Search }

pub data HasEarlierCards {}

pub fn save(folder: Path, search: Search, found: [Pass], may_replace: Bool) {
  // No card is drawn for a pass that's too short of clear time.
  claim before card.draw(_, pass, _, _) { pass.is_usable(search.required) }

  // Nothing is deleted unless the user asked for that.
  claim if not may_replace { io.remove never called }

  io.make_folders(folder)
  _lock = io.lock("{folder}/")

  // The old cards go first, so that a run that's interrupted can't leave a mixture.
  for name in io.list_names(folder) {
    if not card.is_file_name(name) { continue }
    if not may_replace { fail HasEarlierCards {} }
    io.remove("{folder}/{name}")
  }

  usable = passes.usable(found, search.required)
  for index, pass in usable {
    svg = card.draw(search, pass, index + 1, usable.size)
    io.save("{folder}/{card.file_name(pass, search.zone)}", svg)
  }
}
