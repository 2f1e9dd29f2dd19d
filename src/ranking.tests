import ./samples { candidate, trial_with }

test "the best share wins, and not the most calls" {
  expect choose([candidate(0, 60, 7, 7), candidate(1, 480, 6, 4)], trial_with(1, 9), :share)?.shift
    == 1
}

test "ties go to less waiting, a shorter shift and then the first" {
  before = trial_with(1, 9)
  expect choose([candidate(0, 60, 4, 4), candidate(1, 480, 2, 2)], before, :share)?.shift == 1
  expect choose([candidate(0, 480, 2, 2), candidate(1, 60, 2, 2)], before, :share)?.shift == 1
  expect choose([candidate(0, 60, 2, 2), candidate(1, 60, 2, 2)], before, :share)?.shift == 0
}

// Each shift is given as its minutes, its cut in the shortfall and its seconds of waiting, which
// were 9 before.
fn chosen_of(aim: Aim, shifts: [(Int, Int, Int)]) -> Int? {
  candidates = List.filled_by(shifts.size, index => {
    (minutes, cut, waited) = shifts[index]
    candidate(index, minutes, 1, waited, 10_000 - cut)
  })

  choose(candidates, trial_with(1, 9, 10_000), aim)?.shift
}

test "the biggest cut per hour may not be the biggest cut" {
  expect chosen_of(:cut_per_hour, [(480, 700, 1), (60, 100, 5)]) == 1
  expect chosen_of(:cut, [(60, 100, 1), (480, 700, 5)]) == 1
}

test "cuts per hour are compared exactly" {
  expect chosen_of(:cut_per_hour, [(1439, 1438, 1), (1440, 1439, 5)]) == 1
  expect chosen_of(:cut_per_hour, [(1439, -1, 1), (1440, -1, 5)]) == 1
}

test "equal cuts go to less waiting, a shorter shift and then the first" {
  (aim, long_cut) = each((Aim.cut_per_hour, 30), (Aim.cut, 10))
  expect chosen_of(aim, [(70, 10, 5), (210, long_cut, 4)]) == 1
  expect chosen_of(aim, [(210, long_cut, 5), (70, 10, 5), (70, 10, 5)]) == 1
}

test "a shift helps if it cuts the shortfall or the waiting" {
  aim = each(Aim.cut_per_hour, Aim.cut)
  expect chosen_of(aim, [(60, 0, 9), (60, -1, 10)]) is none
  expect chosen_of(aim, [(60, 0, 9), (60, -5, 8)]) == 1
  expect chosen_of(aim, [(60, 0, 1), (480, 1, 20)]) == 1
}
