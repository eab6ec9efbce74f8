import ./samples { day, drill, join, sample_plan }

test "checkpoints stay few, and none is much further back than a late sheet goes" {
  var history = History.new(sample_plan().drills)
  history.add(day(0), join("Ann"))
  for number in 1..=1000 {
    history.add(day(number), :sail)
    for name in ["fire", "boat"] {
      _ = history.add_late(day(number - 1), Attendance { drill: name, attendees: Set.of(["Ann"]) })
    }
  }

  size = history.entries.size
  counts = history.checkpoints.filter(each => each.drill == "fire").map(each => each.count)
  expect counts.size <= size.bit_width()
  for back in 10..size {
    start = counts.last_where(count => count <= size - back) else 0
    expect size - start <= 4 * back
  }
}
