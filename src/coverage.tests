// The gain of the full current, and how the seats fare with it.
fn at_full(levels: [Level]) -> (Int, Coverage) {
  gain = best_gain(levels) else panic("these seats have a field")
  (gain, cover(levels, gain))
}

test "levels are in tenths of a decibel from 400 mA/m, upward or downward" {
  expect [0.4, -0.4, 0.8, 0.04, 0.0].map(field => level_of(field)) == [0, 0, 60, -200, silence]
}

test "seats that are exactly 6 dB apart are both good" {
  expect at_full([-260, -200]) == (230, Coverage { weak: 0, good: 2, too_strong: 0, spread: 60 })
}

test "when only one of two seats can be good, nobody gets too strong a field" {
  expect at_full([-261, -200]) == (200, Coverage { weak: 1, good: 1, too_strong: 0, spread: 61 })
}

test "one hopeless seat doesn't set the current for the rest" {
  expect at_full([-200, -700, -220, -100])
    == (210, Coverage { weak: 1, good: 2, too_strong: 1, spread: 600 })
}

test "seats with no field are never good" {
  expect best_gain([]) is none and best_gain([silence, silence]) is none
  expect at_full([silence, silence, -200]).1.weak == 2
}

test "the margin is that of the weakest good seat, in any order" {
  expect margin([-200], 200) == 30
  expect margin([-200, -260], 230) == 0
  expect margin([-200, -241, -220, -100, -220], 210) == 20
}

test "20 dB takes ten times the current" {
  expect best_gain([-200]) is some(gain) and ampere_turns(gain).is_near(10.0, 1e-12)
}

test "no other current makes more seats good" (first: u8, others: List<u8>) {
  levels: List<Level> = ([first] + others).map(drop => Level(-Int(drop)))
  (_, coverage) = at_full(levels)
  for gain in -40..300 {
    expect levels.count(level => (level + gain).abs() <= 30) <= coverage.good
  }
}
