fn Glide.levels(self, from: Int, to: Int) -> List<Int> {
  List.filled_by(to - from, i => @level_at(from + i))
}

test "a glide takes its first step at once, and its last may be a short one" {
  glide = Glide.at_rest(4, 100).toward(40, 10)
  expect glide.levels(9, 14) == [400, 300, 200, 160, 160]
  expect not glide.has_arrived(11) and glide.has_arrived(12)
}

test "a glide that's replaced on its first frame has taken no step" {
  glide = Glide.at_rest(4, 50).toward(0, 10).toward(100, 10)
  expect glide.levels(9, 13) == [200, 300, 400, 400]
}

test "two glides part at the first frame where their levels differ" {
  (first, second) = each((0, 30), (30, 0), (0, 100), (55, 56), (56, 55), (100, 60), (50, 90))
  start = each(10..16)
  earlier = Glide.at_rest(each(1, 3, 10), 50).toward(first, 10)
  later = earlier.toward(second, start)

  var time = start
  while later.level_at(time) == earlier.level_at(time) { time += 1 }
  expect later.parts_from(earlier) == time
}
