import ./helpers { recorded }

test "a hop keeps its time, and its meters come off the rest of the run" {
  seconds = each(0, 1)
  expect mended(recorded([(0, 500), (seconds, 520), (150, 1020)], paused: [1]))
    == recorded([(0, 500), (seconds, 500), (150, 1000)], paused: [1])
}

test "a step that's no jump, or is longer, backward or paused, isn't a hop" {
  run = each(
    recorded([]),
    recorded([(0, 500)]),
    recorded([(0, 500), (2, 525)]),
    recorded([(0, 500), (1, 526)]),
    recorded([(0, 500), (1, 485)]),
    recorded([(0, 500), (1, 520)], paused: [0]),
  )
  expect mended(run) == run
}

test "a hop after another jump isn't mended" {
  run = recorded([(0, 500), (1, each(526, 485)), (100, 800), (101, 820)])
  expect mended(run) == run
}

test "a later jump keeps its size, and doesn't undo the mending" {
  meters = each(1040, 1500, 1005, 0)
  taken = mended(recorded([(0, 500), (1, 520), (150, 1020), (151, meters)]))
  expect taken == recorded([(0, 500), (1, 500), (150, 1000), (151, meters - 20)])
  expect jumps.find(taken) == [false, false, true]
}
