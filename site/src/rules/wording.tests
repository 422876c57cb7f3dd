expect span([7]) == "7"
expect span([9, 10]) == "9 and 10"
expect span([1, 3]) == "1 and 3"
expect span([1, 2, 3]) == "1 to 3"
expect span([1, 2, 4]) == "1, 2, 4"
