# The sea and a bird, for a GIF.
tick 10ms
limit 1s

layer mar
  lengths 100 210 ms
  stretch 5%

layer pássaro
  lengths 2 2 at 20fps
  locked
