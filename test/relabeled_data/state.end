
3637351109 10224 27 2 5286
