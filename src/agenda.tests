import ./blocks { Layout }

test "each leg is planned once, with the times of its own two controls" {
  count = each(2, 3, 40)
  expected = List.filled_by(count - 1, leg => (leg, F32(leg), F32(leg + 1)))
  expect run(
    count,
    sweep: control => Times(Layout(1, 1), F32(control)),
    plan: (leg, outward, inward) => (leg, outward.horizon, inward.horizon),
  ) == expected
}

// Tests run `work_through` a job at a time, so this plays the part of several cores.
test "jobs may finish in any order, and leave no times behind" (picks: List<u8>, core_count: u8) {
  var agenda = Agenda<Int>.new(12), running = List<Job>(), planned = 0
  for turn in 0..100 {
    while running.size <= core_count % 6 and agenda.next() is some(job) { running.push(job) }
    if running.is_empty() { break }

    match running.swap_remove(Int(picks.get(turn) else 0) % running.size) {
      :sweep(control) => agenda.record(:swept(control, Times(Layout(1, 1), F32(control))))
      :plan(leg, outward, inward) => {
        expect (outward.horizon, inward.horizon) == (F32(leg), F32(leg + 1))
        agenda.record(:planned(leg, leg))
        planned += 1
      }
    }
  }

  expect planned == 11 and agenda.legs == List.filled_by(11, leg => some(leg))
  expect agenda.times.all(times => times is none)
}
