
1009761341 6669 19 2 4076
