# An aquarium, for a GIF.
tick 10ms
limit 30s

layer folhas
  lengths 2x1 at 8fps
  stretch 2%

layer peixe
  lengths 4x1 at 12fps
  stretch 5%
  uneven  # A third of a second isn't a whole number of ticks.
