
632995196 8309 21 2 5283
