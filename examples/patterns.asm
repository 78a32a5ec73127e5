; What the prefetcher can learn, and what it can't.
count = 3000

main:
  call column
  call zigzag
  call scatter
  call to_the_edge
  load r1, [input]             ; still the first byte of the input
  store r1, [print]
  halt

; A stride: down one column of a matrix whose rows have 320 bytes.
column:
  set r1, 0x100000
  set r2, count
.next:
  load r3, [r1]
  add r1, r1, 320
  sub r2, r2, 1
  bne r2, r0, .next
  ret

; A repeating pattern: one load steps by +640, -128 and +448 in turn.
zigzag:
  set r1, 0x300000
  set r2, count
  set r4, 640
  set r5, -128
  set r6, 448
.next:
  load r3, [r1]
  add r1, r1, r4
  set r7, r4
  set r4, r5
  set r5, r6
  set r6, r7
  sub r2, r2, 1
  bne r2, r0, .next
  ret

; Random addresses have no pattern, so nothing is guessed.
scatter:
  set r1, 1
  set r2, count
.next:
  mul r1, r1, 1664525
  add r1, r1, 1013904223
  shr r4, r1, 8
  loadb r3, [r4]
  sub r2, r2, 1
  bne r2, r0, .next
  ret

; A stride that points straight at the devices, which begin where RAM ends.
to_the_edge:
  set r1, input - 0x4000
  set r2, input
.next:
  load r3, [r1]
  add r1, r1, 64
  blt r1, r2, .next
  ret
