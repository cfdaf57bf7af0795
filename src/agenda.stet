// Shares out a course's work among the cores. Each control is swept from once, its times serve the
// legs on both sides of it, and they're dropped as soon as both are done. So only a few controls'
// times are in memory at once, however long the course is.
import cores
import parallel
import ./times { Times }

type Job = sweep(control: Int) | plan(leg: Int, outward: Frozen<Times>, inward: Frozen<Times>)
type Outcome<L> = swept(control: Int, Times) | planned(leg: Int, L)

type Agenda<L> {
  unswept: List<Int>,  // the last goes first
  times: List<Frozen<Times>?>,
  ready: List<Int> = [],  // the legs that have times for both ends, and haven't been begun
  legs: List<L?>,
}

fn Agenda.new(control_count: Size) -> Agenda<L> {
  Agenda {
    unswept: List.filled_by(control_count, i => control_count - 1 - i),
    times: List.filled_by(control_count, _ => none),
    legs: List.filled_by(control_count - 1, _ => none),
  }
}

// Returns what `plan` makes of each leg, given the times that `sweep` finds for its two controls.
pub fn run<L: Owned>(
  control_count: Size,
  sweep: pure fn(Int) -> Times,
  plan: pure fn(Int, Times, Times) -> L,
) -> List<L> {
  finished = parallel.work_through(
    Agenda<L>.new(control_count),
    at_once: cores.count(),
    next: (edit agenda) => agenda.next(),
    run: (take job) => match job {
      :sweep(control) => Outcome<L>.swept(control, sweep(control))
      :plan(leg, outward, inward) => Outcome<L>.planned(leg, plan(leg, outward, inward))
    },
    finish: (edit agenda, take outcome) => agenda.record(outcome),
  )

  var legs = List<L>()
  for leg in take finished.legs { legs.push(leg else panic("every leg gets its turn")) }
  legs
}

// A leg goes first, while its times are still in the cache, and so that they can be dropped.
fn Agenda.next(edit self) -> Job? {
  leg = @ready.pop() else return :sweep(try @unswept.pop())
  (some(outward), some(inward)) = (@times[leg], @times[leg + 1]) else panic("the leg is ready")
  :plan(leg, outward, inward)
}

fn Agenda.record(edit self, take outcome: Outcome<L>) {
  match take outcome {
    :swept(control, times) => {
      @times[control] = Frozen.of(times)
      if @is_swept(control - 1) { @ready.push(control - 1) }
      if @is_swept(control + 1) { @ready.push(control) }
    }
    :planned(leg, result) => {
      @legs[leg] = result
      if not @is_waiting(leg - 1) { @times[leg] = none }
      if not @is_waiting(leg + 1) { @times[leg + 1] = none }
    }
  }
}

fn Agenda.is_swept(self, control: Int) -> Bool { @times.get(control) is some(some(_)) }

fn Agenda.is_waiting(self, leg: Int) -> Bool { @legs.get(leg) is some(none) }
