type SmallVolume = Int where 1 <= it <= 20
data Change { is_added: Bool, one_end: SmallVolume, other_end: SmallVolume }

test "runs agree with a plain set, and stay in order with gaps between" (changes: List<Change>) {
  var volumes = Volumes {}, model = Set<Int>()
  for change in changes {
    (first, last) = (min(change.one_end, change.other_end), max(change.one_end, change.other_end))
    run = Run { first, last }
    volumes = if change.is_added { volumes.plus(run) } else { volumes.minus(run) }
    for volume in first..=last {
      if change.is_added { model.add(volume) } else { model.swap_remove(volume) }
    }
  }

  for volume in 0..=21 { expect volumes.has(volume) == model.has(volume) }
  for i in 1..volumes.runs.size { expect volumes.runs[i - 1].last + 1 < volumes.runs[i].first }
}

test "volumes are described as a librarian would write them" {
  all = Volumes {}.plus(Run { first: 1, last: last_volume })
  held = all.minus(Run { first: 13, last: 14 }).minus(Run { first: 16, last: 19 })
  expect held.describe() == "1–12, 15, 20 onward"
}
