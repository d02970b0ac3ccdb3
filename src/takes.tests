import ./samples { contact }

fn typical_of(chimes: [Size]) -> Size? {
  most_typical(chimes.map(count => Take {
    seed: 1,
    chimes: count,
    fit_percents: 0,
    longest_wait: 0,
  }))
}

test "the typical take is the nearest to the average, which needn't be whole" {
  expect typical_of([14, 10, 7, 5]) == 1
  expect typical_of([1, 2, 2]) == 1
  expect typical_of([1, 2, 3, 4, 100]) == 3
}

test "the earliest take wins a tie, from above or below" {
  expect typical_of([10, 8]) == 0
  expect typical_of([1, 8, 10, 17]) == 1
}

test "silent takes count in the average, but are never typical" {
  expect typical_of([0, 0, 0, 2, 2]) == 3
  expect typical_of([9, 6, 0, 0, 3]) == 4
  expect typical_of([0, 0]) is none
}

fn wait_in_ten_seconds(times: [Int]) -> Int {
  longest_wait(times.map(second => contact(0, 1, second * 48_000)), 10) / 48_000
}

test "the longest wait can be at the start, in the middle, at the end or the whole take" {
  expect wait_in_ten_seconds([6, 7]) == 6
  expect wait_in_ten_seconds([1, 1, 8, 9]) == 7
  expect wait_in_ten_seconds([0, 2]) == 8
  expect wait_in_ten_seconds([]) == 10
}
