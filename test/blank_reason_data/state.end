
1563523418 4687 13 2 4074
