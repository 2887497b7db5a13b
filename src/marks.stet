// Works out a pin's stage from its marks. The stage isn't saved, so it can't depend on the order in
// which they came.
import json { Json }
import ./access { Viewer }
import ./plan { Name }
import ./state { Mark, Stage, State }

// Returns the ids of a pin's reopenings, sorted.
pub fn reopenings(state: State, viewer: Viewer, floor: Str, pin: Str) -> List<Text> {
  keys = state.marks.all_with_key(it => it.reopened_pin, (viewer.site(), floor, pin)).keys()
  keys.map(key => key.2)
}

fn is_stale(mark: Mark, reopened: [Text]) -> Bool {
  mark.stage is not :open and reopened.any(id => not mark.seen.has(id))
}

pub fn stage(state: State, viewer: Viewer, floor: Str, pin: Str) -> Stage {
  reopened = reopenings(state, viewer, floor, pin)
  var furthest = Stage.open
  for row in state.marks.all_with_key(it => it.pin, (viewer.site(), floor, pin)).values() {
    mark = viewer.open(row)
    if is_stale(mark, reopened) { continue }
    match mark.stage {
      :open => {}
      :fixed => furthest = :fixed
      :closed => return :closed
    }
  }

  furthest
}

pub data MarkView is Json {
  id: Text,
  pin: Text,
  stage: Stage,
  seen: List<Name>,
  author: Text,
  written_at: Moment,
  is_stale: Bool,
}

// Returns all of a pin's marks, in the order that notes have.
pub fn timeline(state: State, viewer: Viewer, floor: Str, pin: Str) -> List<MarkView> {
  reopened = reopenings(state, viewer, floor, pin)
  rows = state.marks.all_with_key(it => it.pin, (viewer.site(), floor, pin)).to_list()
  var marks = rows.map(((key, row)) => {
    mark = viewer.open(row)
    MarkView {
      id: key.2,
      pin,
      stage: mark.stage,
      seen: mark.seen.keys().sorted(),
      author: mark.author,
      written_at: mark.written_at,
      is_stale: is_stale(mark, reopened),
    }
  })

  marks.sort_by(mark => (mark.written_at, mark.id[..]))
  marks
}
