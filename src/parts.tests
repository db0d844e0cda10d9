import ./generators { Fifties, Moves, samples_of }
import ./helpers { sampled }

// The two ends of the jump that's named and the longest part's length, all in meters.
fn break_at_1_km(points: [(Int, Int)], paused: [Int] = []) -> (Int, Int, Int)? {
  found = try find_break(sampled(points, paused), 1_000_000)
  (found.jump.from.mm / 1000, found.jump.to.mm / 1000, found.longest.mm / 1000)
}

test "the jump that's named ends the longest part, or begins it if it's the last" {
  expect break_at_1_km([(0, 0), (1, 50), (200, 750), (201, 850), (300, 1100)]) == (750, 850, 700)
  expect break_at_1_km([(0, 0), (1, 50), (99, 250), (100, 350), (300, 1100)]) == (250, 350, 750)
}

test "of equal parts, the first is taken" {
  points = [(0, 0), (150, 500), (151, 600), (200, 700), (201, 800), (350, 1300)]
  expect break_at_1_km(points) == (500, 600, 500)
}

test "a run of nothing but jumps has parts of no length" {
  expect break_at_1_km([(0, 0), (1, 1000)]) == (0, 1000, 0)
  expect break_at_1_km([(0, 0), (1, 600), (2, 1200)]) == (0, 600, 0)
}

test "going backward neither adds to the distance covered nor takes from it" {
  expect break_at_1_km([(0, 0), (150, 500), (151, 0), (300, 500)]) == (500, 0, 500)
  expect break_at_1_km([(0, 0), (150, 500), (151, 0), (300, 499)]) is none
}

test "a paused ride breaks a run" {
  points = [(0, 0), (90, 300), (190, 800), (310, 1200)]
  expect break_at_1_km(points, paused: [1]) == (300, 800, 400)
  expect break_at_1_km(points) is none
}

test "a run isn't broken if it's too short, or if a part is just long enough" {
  expect break_at_1_km([]) is none and break_at_1_km([(0, 5000)]) is none
  run = sampled([(0, 0), (300, 1000), (301, 1400)])
  expect find_break(run, each(1_000_000, 1_400_001)) is none
  expect find_break(run, each(1_000_001, 1_400_000)) is not none
}

test "a run that covers a distance has a stretch or is broken, never both" (
  moves: Moves,
  fifties: Fifties,
  extra_mm: Bool,
) {
  (samples, length) = (samples_of(moves), fifties * 50_000 + Int(extra_mm))
  outcomes =
    Int(stretch.fastest(samples, length) is not none) + Int(find_break(samples, length) is not none)
  expect outcomes == Int(forward_mm(samples) >= length)
}
