; The first load backs off again and again, and still crowds out more lines than it brings in time.
; Run it with --max-steps 20000000 --warm-up 10000000.
main:
  set r4, 64
.walk:
  load r3, [r1]
  add r1, r1, 256
  rem r1, r1, 16448
  sub r4, r4, 1
  bne r4, r0, .walk
  load r3, [r2 + 0x400000]
  add r2, r2, 8
  jump main
