const limits = Limits { versions: 4, older_bytes: 100 }

expect limits.count_kept([]) == 0
expect limits.count_kept([1, 1, 1, 1, 1]) == 3
expect limits.count_kept([60, 40, 1]) == 2
expect limits.count_kept([60, 41, 0]) == 1
expect limits.count_kept([500, 0]) == 1
