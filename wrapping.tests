fn sizes(widths: [Size], page: PageWidth) -> List<Int> {
  break_into_runs(widths, 2, page).map(run => run.to - run.from)
}

expect sizes([], 10).is_empty()
expect sizes([4, 4, 4], 10) == [2, 1]
expect sizes([4, 4, 4], 9) == [1, 1, 1]
expect sizes([1, 11, 0, 1], 10) == [1, 1, 2]
expect sizes([4, 4, 4], Int.max_value()) == [3]
