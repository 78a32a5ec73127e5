; Guessing speeds up one of these routines, and slows the other.
; Run it as it is, and then with --fixed to see what backing off prevents.
array = 0x100000
array_size = 0x40000
table = 0x8000
table_size = 0x3000            ; three quarters of the cache

main:
  call fill
  call sum_array
  store r1, [print]
  call look_up
  store r1, [print]
  halt

; Writes 0, 4, 8... to the array. Stores don't guess, so this takes as long either way.
fill:
  set r2, 0
  set r3, array_size
.next:
  store r2, [r2 + array]
  add r2, r2, 4
  blt r2, r3, .next
  ret

; One long stride, so nearly every guess is used.
sum_array:
  set r1, 0
  set r2, 0
  set r3, array_size
.next:
  load r4, [r2 + array]
  add r1, r1, r4
  add r2, r2, 4
  blt r2, r3, .next
  ret

; Reads three fields from each of 500 random records, and after each, 16 random table entries.
; The fields look like a stride that ends just as it's learned. The guesses that follow are all
; wrong, and push the table out of the cache.
look_up:
  set r1, 0
  set r5, 1                    ; a random number
  set r6, 500
.record:
  mul r5, r5, 1664525
  add r5, r5, 1013904223
  shr r2, r5, 14
  and r2, r2, array_size - 256
  add r3, r2, 192
.field:
  load r4, [r2 + array]
  add r1, r1, r4
  add r2, r2, 64
  blt r2, r3, .field
  set r3, 16
.entry:
  mul r5, r5, 1664525
  add r5, r5, 1013904223
  shr r2, r5, 12
  rem r2, r2, table_size
  loadb r4, [r2 + table]
  add r1, r1, r4
  sub r3, r3, 1
  bne r3, r0, .entry
  sub r6, r6, 1
  bne r6, r0, .record
  ret
