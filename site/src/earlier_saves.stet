// Reads what earlier versions saved, which was the whole notebook as one JSON text. It's never
// written now, but a tab that still has such a version open may change it.
import json { Json }
import storage
import ./notebook { Entry, Notebook }
import ./tray { Tray }

const storage_key = "one-egg-over"

// Each map goes from a tray's name to a card's spelling.
type WholeSave {
  open_tray: Text = "",
  cuts: Map<Text, Text> = Map(),
  best_cuts: Map<Text, Text> = Map(),
}

WholeSave is Json { cuts as "drafts" }

fn WholeSave.notebook(self) -> Notebook {
  var texts = Map<Entry, Text>()
  texts[:open_tray] = @open_tray
  for tray in Tray.all {
    if @cuts.get(tray.name) is some(spelling) { texts[:cut(tray)] = spelling }
    if @best_cuts.get(tray.name) is some(spelling) { texts[:best(tray)] = spelling }
  }

  Notebook().with_changes(texts)
}

// The first versions saved in :local, and the next in :unsent. A save there hides all of the other.
pub helper earlier_saves(on.outside_change) {
  live in_local = storage.slot(storage_key, WholeSave {}, on.outside_change: on.outside_change())

  live in_unsent = storage.slot(
    storage_key,
    @in_local.value,
    area: :unsent,
    on.outside_change: on.outside_change(),
  )

  pub live notebook = @in_unsent.value.notebook()

  pub fn read_again() {
    @in_local.read_again()
    @in_unsent.read_again()
  }
}
