import ./amounts { Rate }

test "a pair shares by the time that each spent" {
  // 11 bins at $28 are $308, and the shares are 480/930 and 450/930.
  expect share(11, 28, [480, 450])
    == [Portion { bins: 5.68, pay: 158.97 }, Portion { bins: 5.32, pay: 149.03 }]
}

test "thirds add back to whole bins, and are paid alike to within a cent" {
  portions = share(10, 28, [300, 300, 300])
  expect portions.map(portion => portion.bins) == [3.34, 3.33, 3.33]
  expect portions.map(portion => portion.pay) == [93.34, 93.33, 93.33]
}

test "someone who wasn't in the block gets none of its bins" {
  expect share(7, 30, [0, 120]) == [Portion { bins: 0, pay: 0 }, Portion { bins: 7, pay: 210 }]
}

test "bins with no hours yet are shared evenly" {
  expect share(5, 30, [0, 0]) == [Portion { bins: 2.5, pay: 75 }, Portion { bins: 2.5, pay: 75 }]
}

test "with no hours, the spare cents go to those who are listed first" {
  expect share(2, 28, [0, 0, 0]).map(portion => portion.pay) == [18.67, 18.67, 18.66]
}

test "more time never gets less" (bins: Bins, rate: Rate, a: Minutes, b: Minutes, c: Minutes) {
  portions = share(bins, rate, [a, b, c])
  if a > b {
    expect portions[0].pay >= portions[1].pay and portions[0].bins >= portions[1].bins
  }

  if c > b {
    expect portions[2].pay >= portions[1].pay and portions[2].bins >= portions[1].bins
  }
}
