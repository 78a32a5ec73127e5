; Reads a table that just fits in the cache, a line at a time, eight times over.
; Run it as it is, and then with --warm-up 773 to leave out the first pass.
table = 0x8000
table_size = 0x4000

main:
  set r1, 8
.pass:
  set r2, 0
  set r3, table_size
.line:
  load r4, [r2 + table]
  add r2, r2, 64
  blt r2, r3, .line
  sub r1, r1, 1
  bne r1, r0, .pass
  halt
