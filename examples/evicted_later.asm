; The first load learns its pattern, but each line that it looks ahead to is still cached then, and
; is evicted before it's wanted. Run it with --max-steps 2000000, and then with --reach 4 too.
main:
  load r3, [r1 + 0x200000]
  add r1, r1, 1024
  rem r1, r1, 16384
  load r3, [r2 + 0x400000]
  add r2, r2, 1024
  rem r2, r2, 8192
  jump main
