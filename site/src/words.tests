expect depth(0, 0) == "on the needle"
expect depth(1, 1) == "1 row below the needle"
expect depth(3, 5) == "3 to 5 rows below the needle"

expect listed(["a"]) == "a" and listed(["a", "b", "c"]) == "a, b and c"

expect roughly(2m + 20s) == "3 min"
expect roughly(22m) == "20 min"
expect roughly(58m) == "1 h"
expect roughly(93m) == "1 h 35 min"
