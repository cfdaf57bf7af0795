// Says why a leg can't be run, or what a runner would save by ignoring the closures.
import ./course { Course }
import ./enclosure { is_cut_off }
import ./grid { Cell }
import ./legs { Leg }
import ./route { is_open }
import ./sweep { Solver }
import ./terrain { Terrain }

// Impassable ground is water or a cliff here, and never ground that's only closed.
pub type Note =
  | saves(seconds: F64)
  | ends_on_impassable
  | starts_on_impassable
  | cut_off
  | ends_on_closed
  | starts_on_closed
  | closed_off

// Has a place for each of the legs that were planned on this terrain.
pub fn on_legs(terrain: Terrain, course: Course, planned: [Leg]) -> List<Note?> {
  spec controls = course.controls

  proved require planned.size == controls.size - 1
  proved require every i, leg in planned {
    legs.is_right(terrain, Solver.on(terrain), controls, i, leg)
  }

  claim result.size == planned.size
  claim every i, note in result { is_true(terrain, note, controls[i], controls[i + 1]) }

  if terrain.closed is none { return planned.map(note_without_closures) }

  unclosed = legs.plan(Terrain { ..terrain, closed: none }, course)
  List.filled_by(planned.size, i => note_on(planned[i], unclosed[i]))
}

// A reason is the first that's true, and a leg only goes without one if there's a way.
spec fn is_true(terrain: Terrain, note: Note?, from: Cell, to: Cell) -> Bool {
  bare = Terrain { ..terrain, closed: none }
  is_from_closed = terrain.is_closed_at(from.x, from.y)
  is_to_closed = terrain.is_closed_at(to.x, to.y)
  match note {
    none | some(:saves(_)) => not is_cut_off(terrain, from, to)
    some(:ends_on_impassable) => not is_open(bare, to)
    some(:starts_on_impassable) => not is_open(bare, from) and is_open(bare, to)
    some(:cut_off) => is_open(bare, from) and is_open(bare, to) and is_cut_off(bare, from, to)
    some(:ends_on_closed) => not is_cut_off(bare, from, to) and is_to_closed
    some(:starts_on_closed) =>
      not is_cut_off(bare, from, to) and is_from_closed and not is_to_closed
    some(:closed_off) => not is_cut_off(bare, from, to)
      and not is_from_closed
      and not is_to_closed
      and is_cut_off(terrain, from, to)
  }
}

// A saving that rounds to fewer seconds than this isn't worth a note.
const min_saving = 5.0

// For a leg that was planned with no closures, so only the map itself can block it.
fn note_without_closures(leg: Leg) -> Note? {
  match leg {
    :end_is_blocked => :ends_on_impassable
    :start_is_blocked => :starts_on_impassable
    :no_way_between => :cut_off
    :runnable(_) => none
  }
}

// `unclosed` is the same leg with no closures at all. Closures only get the blame if that can be
// run.
fn note_on(leg: Leg, unclosed: Leg) -> Note? {
  :runnable(cheating) = unclosed else return note_without_closures(unclosed)
  match leg {
    :end_is_blocked => :ends_on_closed
    :start_is_blocked => :starts_on_closed
    :no_way_between => :closed_off
    :runnable(fair) => {
      saving = (fair.seconds - cheating.seconds).round()
      if saving >= min_saving { :saves(saving) } else { none }
    }
  }
}
