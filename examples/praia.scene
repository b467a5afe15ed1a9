# A beach at dusk, for a 60 Hz screen.
tick 60hz
limit 20s

layer ondas
  lengths 310 310 420 310 370 ms
  stretch 5%

layer gaivota
  lengths 2 2 3 2 2 at 12fps
  stretch 8%

layer coqueiro
  lengths 4x31 at 60hz
  stretch 4%

layer farol  # It blinks in time with the music.
  lengths 1000 500 ms
  locked
