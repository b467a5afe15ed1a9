# A pond at night, for a GIF.
tick 10ms
limit 5s

layer sapo
  lengths 4x100 600 ms
  stretch 10%
  slack 5  # The frog may rest longer, but its jump mustn't drag.

layer farol
  lengths 2x550 ms
  locked
