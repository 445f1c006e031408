expect of([7]) == 7
expect of([900, -5, 3]) == 3
expect of([10, 1, 4, 900]) == 7
expect (of([1, 2]), of([-1, -2])) == (1, -1)
expect of([Int.max_value(), Int.max_value()]) == Int.max_value()
