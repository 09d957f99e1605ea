
3083641151 7133 17 2 5040
