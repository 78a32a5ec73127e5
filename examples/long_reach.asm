; The pattern breaks each time that the address wraps around, which wastes the guesses beyond it.
; Run it with --max-steps 2000000 --reach 256 --queue 256.
main:
  load r2, [r1]
  add r1, r1, 4160
  and r1, r1, 0xfffff
  jump main
