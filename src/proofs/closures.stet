// The lemmas behind the claims about which cells a closure's line covers.
part of closures

proof fn is_covered_by_segments(closure: Closure, segments: [Segment], x: Int, y: Int) {
  spec with_corners = closure.kind is :passage

  require closure.is_split_into(segments)

  claim closure.covers(x, y) == any i in 0..segments.size {
    meets(segments[i].top, segments[i].bottom, x, y, with_corners)
  }
}

spec fn Closure.is_split_into(self, segments: [Segment]) -> Bool {
  last = @points.size - 1
  segments.size == (if @kind is :area { last + 1 } else { last })
    and (every i in 0..last { segments[i].joins(@points[i], @points[i + 1]) })
    and if @kind is :area { segments[last].joins(@points[last], @points[0]) }
}
