// Works out a pin's stage from its marks. The stage isn't saved, so it can't depend on the order in
// which they came.
import json { Json }
import server/private_rows
import ./access { Viewer }
import ./plan { Name }
import ./state { Mark, Stage, State }

// Returns the ids of a pin's reopenings, sorted.
pub fn reopenings(state: State, viewer: Viewer, floor: Str, pin: Str) -> List<Text> {
  claim every id: Text {
    result.has(id) == reopens(state, viewer.site(), floor, pin, id)
  }

  keys = state.marks.all_with_key(it => it.reopened_pin, (viewer.site(), floor, pin)).keys()

  // The index misses none of them.
  prove every id: Text {
    if reopens(state, viewer.site(), floor, pin, id) { keys.has((viewer.site(), floor, id)) }
  } by {
    prove if reopens(state, viewer.site(), floor, pin, id) {
      state.marks
          .rows_with(it => it.reopened_pin, (viewer.site(), floor, pin))
          .get((viewer.site(), floor, id))
        is not none
    }
  }

  keys.map(key => key.2)
}

fn is_stale(mark: Mark, reopened: [Text]) -> Bool {
  mark.stage is not :open and reopened.any(id => not mark.seen.has(id))
}

// Whether the saved mark with this id is a reopening of the pin.
spec fn reopens(state: State, site: Str, floor: Str, pin: Str, id: Text) -> Bool {
  mark = saved_mark(state, site, floor, id) else return false
  mark.pin == pin and mark.stage is :open
}

// Whether the saved mark with this id gives the pin this stage, knowing of every saved reopening.
spec fn vouches(state: State, site: Str, floor: Str, pin: Str, id: Text, said: Stage) -> Bool {
  mark = saved_mark(state, site, floor, id) else return false
  mark.pin == pin and mark.stage == said and every other: Text {
    if reopens(state, site, floor, pin, other) { mark.seen.has(other) }
  }
}

spec fn saved_mark(state: State, site: Str, floor: Str, id: Text) -> Mark? {
  row = try state.marks.row((site, floor, id))
  row.read(private_rows.read_as(row.owner))
}

pub fn stage(state: State, viewer: Viewer, floor: Str, pin: Str) -> Stage {
  spec site = viewer.site()
  claim (result is :closed) == any id: Text { vouches(state, site, floor, pin, id, :closed) }
  claim if result is not :closed {
    (result is :fixed) == any id: Text { vouches(state, site, floor, pin, id, :fixed) }
  }

  reopened = reopenings(state, viewer, floor, pin)
  var furthest = Stage.open
  rows = state.marks.all_with_key(it => it.pin, (viewer.site(), floor, pin)).to_list()

  // The index misses none of the pin's marks.
  prove every id: Text {
    if saved_mark(state, site, floor, id) is some(mark) and mark.pin == pin {
      rows.map(row => row.0).has((site, floor, id))
    }
  } by {
    prove if saved_mark(state, site, floor, id) is some(mark) and mark.pin == pin {
      state.marks.rows_with(it => it.pin, (site, floor, pin)).get((site, floor, id)) is not none
    }
  }

  for done, (key, row) in rows {
    invariant furthest is not :closed
    invariant if furthest is :fixed {
      any id: Text { vouches(state, site, floor, pin, id, :fixed) }
    }

    invariant every i in 0..done {
      not vouches(state, site, floor, pin, rows[i].0.2, :closed)
        and (furthest is :fixed or not vouches(state, site, floor, pin, rows[i].0.2, :fixed))
    }

    mark = viewer.open(row)
    prove identical(saved_mark(state, site, floor, key.2), some(mark)) and mark.pin == pin
    prove mark.stage is :open
      or is_stale(mark, reopened) != vouches(state, site, floor, pin, key.2, mark.stage)
    if is_stale(mark, reopened) { continue }
    match mark.stage {
      :open => {}
      :fixed => furthest = :fixed
      :closed => return :closed
    }
  }

  furthest
}

pub data MarkView is Json {
  id: Text,
  pin: Text,
  stage: Stage,
  seen: List<Name>,
  author: Text,
  written_at: Moment,
  is_stale: Bool,
}

// Returns all of a pin's marks, in the order that notes have.
pub fn timeline(state: State, viewer: Viewer, floor: Str, pin: Str) -> List<MarkView> {
  reopened = reopenings(state, viewer, floor, pin)
  rows = state.marks.all_with_key(it => it.pin, (viewer.site(), floor, pin)).to_list()
  var marks = rows.map(((key, row)) => {
    mark = viewer.open(row)
    MarkView {
      id: key.2,
      pin,
      stage: mark.stage,
      seen: mark.seen.keys().sorted(),
      author: mark.author,
      written_at: mark.written_at,
      is_stale: is_stale(mark, reopened),
    }
  })

  marks.sort_by(mark => (mark.written_at, mark.id[..]))
  marks
}
