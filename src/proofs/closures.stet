// The lemmas behind the claims about which cells a closure's line covers.
part of closures

proof fn divides_both_ends(low: Int, high: Int, step: Int, n: Int) {
  require step > 0
  claim (low.ceil_div(step) <= n) == (low <= step * n)
  claim (n <= high.floor_div(step)) == (step * n <= high)
}

proof fn meets_either_way(a: Cell, b: Cell, x: Int, y: Int, with_corners: Bool) {
  claim meets(a, b, x, y, with_corners) == meets(b, a, x, y, with_corners)

  prove (b.y - a.y) * (x - a.x) - (b.x - a.x) * (y - a.y)
    == -((a.y - b.y) * (x - b.x) - (a.x - b.x) * (y - b.y))
}

proof fn is_covered_by_segments(closure: Closure, segments: [Segment], x: Int, y: Int) {
  spec points = closure.points
  spec with_corners = closure.kind is :passage

  require closure.is_split_into(segments)

  claim closure.covers(x, y) == any i in 0..segments.size {
    meets(segments[i].top, segments[i].bottom, x, y, with_corners)
  }

  prove every i in 1..points.size {
    meets(points[i - 1], points[i], x, y, with_corners)
      == meets(segments[i - 1].top, segments[i - 1].bottom, x, y, with_corners)
  } by {
    meets_either_way(points[i - 1], points[i], x, y, with_corners)
  }

  meets_either_way(points[points.size - 1], points[0], x, y, with_corners)
  prove every i in 0..points.size - 1 {
    meets(points[i], points[i + 1], x, y, with_corners)
      == meets(segments[i].top, segments[i].bottom, x, y, with_corners)
  } by {
    meets_either_way(points[i], points[i + 1], x, y, with_corners)
  }
}

spec fn Segment.joins(self, a: Cell, b: Cell) -> Bool {
  (@top == a and @bottom == b) or (@top == b and @bottom == a)
}

spec fn Closure.is_split_into(self, segments: [Segment]) -> Bool {
  last = @points.size - 1
  segments.size == (if @kind is :area { last + 1 } else { last })
    and (every i in 0..last { segments[i].joins(@points[i], @points[i + 1]) })
    and if @kind is :area { segments[last].joins(@points[last], @points[0]) }
}
