test "levels are in tenths of a decibel from 400 mA/m, upward or downward" {
  expect [0.4, -0.4, 0.8, 0.04, 0.0].map(field => level_of(field)) == [0, 0, 60, -200, silence]
}

test "seats that are exactly 6 dB apart are both good" {
  expect cover([-260, -200]) == Coverage { gain: 230, weak: 0, good: 2, too_strong: 0, spread: 60 }
}

test "when only one of two seats can be good, nobody gets too strong a field" {
  expect cover([-261, -200]) == Coverage { gain: 200, weak: 1, good: 1, too_strong: 0, spread: 61 }
}

test "one hopeless seat doesn't set the current for the rest" {
  expect cover([-200, -700, -220, -100])
    == Coverage { gain: 210, weak: 1, good: 2, too_strong: 1, spread: 600 }
}

test "seats with no field are never good" {
  expect cover([]) is none and cover([silence, silence]) is none
  expect cover([silence, silence, -200])?.weak == 2
}

test "the margin is that of the weakest good seat, in any order" {
  expect margin([-200], 200) == 30
  expect margin([-200, -260], 230) == 0
  expect margin([-200, -241, -220, -100, -220], 210) == 20
}

test "20 dB takes ten times the current" {
  expect cover([-200]) is some(coverage) and ampere_turns(coverage.gain).is_near(10.0, 1e-12)
}

test "no other current makes more seats good" (first: u8, others: List<u8>) {
  levels: List<Level> = ([first] + others).map(drop => Level(-Int(drop)))
  coverage = cover(levels) else panic("these seats have a field")
  for gain in -40..300 {
    expect levels.count(level => (level + gain).abs() <= 30) <= coverage.good
  }
}
