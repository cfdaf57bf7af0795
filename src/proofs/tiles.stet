// The lemmas behind the claims about tiles.
part of tiles

proof fn same_order(a: F32, b: F32) {
  require is_time(a), is_time(b)
  claim identical(lesser(a, b), min(a, b))
  claim identical(greater(a, b), max(a, b))
}

proof fn same_greater(a: F32, b: F32) {
  claim if a > 0.0 or (a == 0.0 and b != 0.0) { identical(greater(a, b), max(b, a)) }
}

proof fn nudge_keeps_a_time(time: F32) {
  claim if time > 0.0 { time * (1.0 + F32.epsilon()) > 0.0 }
}

proof fn no_negative_zero(delay: F32) {
  claim if F32(0) + delay == 0.0 { identical(F32(0) + delay, F32(0)) }
}

proof fn same_arrival(sideways: F32, upward: F32, crossing: F32) {
  spec time = arrival(sideways, upward, crossing)

  require is_time(sideways), is_time(upward)

  claim identical(time, plain_sweep.arrival(min(sideways, upward), max(sideways, upward), crossing))
  claim is_time(time) or time != time

  same_order(sideways, upward)
  early = lesser(sideways, upward)
  gap = greater(sideways, upward) - early
  root = (2.0 * crossing * crossing - gap * gap).sqrt()
  delay = if gap < crossing { 0.5 * (gap + root) } else { crossing }
  same_greater(early * (1.0 + F32.epsilon()), early + delay)
  nudge_keeps_a_time(early)
  no_negative_zero(delay)
}
