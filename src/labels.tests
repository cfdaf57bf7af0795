// The controls are at these pixels of a picture that's 400 square. Returns each label and its
// center.
fn arranged(places: [(Int, Int)]) -> List<(Text, Point)> {
  controls = places.map(((x, y)) => Cell { x, y })
  arrange(Course { controls }, controls.map(route.center_of), 15.0, 400, 400)
    .map(label => (label.rows.join(" "), label.center))
}

test "a label with room goes just outside the bend that its legs make" {
  [(text, center)] = arranged([(100, 300), (200, 200), (300, 300)]) else panic("there's one")
  expect text == "1" and center.distance_to(Point { x: 200.5, y: 162.1 }) < 0.01
}

test "one that would cover a circle goes round its own control" {
  (_, center) = arranged([(100, 300), (200, 200), (300, 300), (200, 160)])[0]
  expect center.distance_to(Point { x: 200.5, y: 200.5 }).is_near(38.4, 0.01)
  expect center.distance_to(Point { x: 200.5, y: 160.5 }) > 25.0
}

test "a label stays by its own control, however many numbers it has" {
  loops = List.filled_by(each(4, 10, 24), i => (200, if i % 2 == 0 { 200 } else { 380 }))
  (text, center) = arranged([(20, 20)] + loops + [(380, 20)])[0]
  expect text.starts_with("1/3") and center.distance_to(Point { x: 200.5, y: 200.5 }) < 50.0
}

expect wrap([1, 10, 100], 1000.0) == ["1/10/100"]
expect wrap([1, 10, 100], 100.0) == ["1/10/", "100"]
