// Merges the notes that different tablets wrote into one timeline.
import json { Json }
import ./access { Viewer }
import ./state { State }

pub data NoteView is Json { id: Text, pin: Text, text: Text, author: Text, written_at: Moment }

// Returns all of the notes on these pins, oldest first. Ids break ties, so the order doesn't depend
// on which tablet synced first.
pub fn merged(state: State, viewer: Viewer, floor: Str, pins: [Text]) -> List<NoteView> {
  var notes = List<NoteView>()
  for pin in pins {
    for (key, row) in state.notes
        .all_with_key(it => it.pin, (viewer.site(), floor, pin))
        .to_list() {
      note = viewer.open(row)
      notes.push(NoteView {
        id: key.2,
        pin,
        text: note.text,
        author: note.author,
        written_at: note.written_at,
      })
    }
  }

  notes.sort_by(note => (note.written_at, note.id[..]))
  notes
}
