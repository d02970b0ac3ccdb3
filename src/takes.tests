import ./samples { contact }

fn typical_of(chimes: [Size]) -> Size? {
  most_typical(chimes.map(count => Take {
    seed: 1,
    chimes: count,
    fit_percents: 0,
    longest_wait: 0,
  }))
}

test "the typical take is the nearest to the average, which needn't be whole" {
  expect typical_of([14, 10, 7, 5]) == 1
  expect typical_of([1, 2, 2]) == 1
  expect typical_of([1, 2, 3, 4, 100]) == 3
}

test "the earliest take wins a tie, from above or below" {
  expect typical_of([10, 8]) == 0
  expect typical_of([1, 8, 10, 17]) == 1
}

test "silent takes count in the average, but are never typical" {
  expect typical_of([0, 0, 0, 2, 2]) == 3
  expect typical_of([9, 6, 0, 0, 3]) == 4
  expect typical_of([0, 0]) is none
}

fn wait_in_ten_seconds(times: [Int]) -> Int {
  longest_wait(times.map(second => contact(0, 1, second * 48_000)), 10) / 48_000
}

test "the longest wait can be at the start, in the middle, at the end or the whole take" {
  expect wait_in_ten_seconds([6, 7]) == 6
  expect wait_in_ten_seconds([1, 1, 8, 9]) == 7
  expect wait_in_ten_seconds([0, 2]) == 8
  expect wait_in_ten_seconds([]) == 10
}

fn wait_in_ten_second_loop(times: [Int]) -> Int {
  longest_loop_wait(times.map(second => contact(0, 1, second * 48_000)), 10) / 48_000
}

test "a loop's longest wait can be in the middle, across the end or the whole take" {
  expect wait_in_ten_second_loop([1, 1, 8, 9]) == 7
  expect wait_in_ten_second_loop([3, 7]) == 6
  expect wait_in_ten_second_loop([each(0, 4, 9)]) == 10
  expect wait_in_ten_second_loop([4, 4]) == 10
}

test "a loop's longest wait is the longest gap when the take is played twice" (
  first: u16,
  others: List<u16>,
) {
  times = ([first] + others).map(sample => Int(sample) % 48_000).sorted()
  twice = times + times.map(time => time + 48_000)
  gaps = List.filled_by(twice.size - 1, at => twice[at + 1] - twice[at])
  expect longest_loop_wait(times.map(time => contact(0, 1, time)), 1) == gaps.max()
}
