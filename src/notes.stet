// Says why a leg can't be run, or what a runner would save by ignoring the closures.
import ./course { Course }
import ./legs { Leg }
import ./terrain { Terrain }

pub type Note =
  | saves(seconds: F64)
  | ends_on_impassable
  | starts_on_impassable
  | cut_off
  | ends_on_closed
  | starts_on_closed
  | closed_off

// Has a place for each of the legs that were planned on this terrain.
pub fn on_legs(terrain: Terrain, course: Course, planned: [Leg]) -> List<Note?> {
  if terrain.closed is none { return planned.map(leg => note_on(leg, leg)) }

  unclosed = legs.plan(Terrain { ..terrain, closed: none }, course)
  List.filled_by(planned.size, i => note_on(planned[i], unclosed[i]))
}

// A saving that rounds to fewer seconds than this isn't worth a note.
const min_saving = 5.0

// `unclosed` is the same leg with no closures at all. Closures only get the blame if that can be
// run.
fn note_on(leg: Leg, unclosed: Leg) -> Note? {
  match (unclosed, leg) {
    (:ends_on_impassable, _) => :ends_on_impassable
    (:starts_on_impassable, _) => :starts_on_impassable
    (:cut_off, _) => :cut_off
    (:runnable(_), :ends_on_impassable) => :ends_on_closed
    (:runnable(_), :starts_on_impassable) => :starts_on_closed
    (:runnable(_), :cut_off) => :closed_off
    (:runnable(cheating), :runnable(fair)) => {
      saving = (fair.seconds - cheating.seconds).round()
      if saving >= min_saving { :saves(saving) } else { none }
    }
  }
}
