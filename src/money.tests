expect split(1_000_000, [800_000, 200_000, 200_000]) == [666_667, 166_667, 166_666]
expect split(10, [1, 5]) == [2, 8]
expect split(1, [1, 1, 1]) == [1, 0, 0]
expect split(7, [0, 3, 0]) == [0, 7, 0]
expect split(0, [4, 5]) == [0, 0]
expect split(max_cents, [max_cents, max_cents - 1]) == [max_cents / 2, max_cents / 2]
expect split(5, [0, 0]) is none
expect split(5, []) is none
