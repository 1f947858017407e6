#!/bin/sh
# Searches long logs with the built program, $PROGRAM. It runs in an empty folder.
set -eu

# Prints the address of each load and store in the file history.
addresses() { sed -n 's/.*@\([^ ]*\).*/\1/p' history; }

# A ring of ten slots yields a zero. Each slot is found from the one after it.
cat > ring.asm <<'END'
head:   data 0x20 0
tail:   data 0x21 0
loop:   in r1
        load r2, [head]
        store [0x100 + r2], r1
        add r2, r2, 1
        rem r2, r2, 10
        store [head], r2
        load r2, [tail]
        load r3, [0x100 + r2]
        add r2, r2, 1
        rem r2, r2, 10
        store [tail], r2
        div r4, 1000, r3
        add r5, r5, r4
        jump loop
END
{ seq 6000; echo 0; } > input
"$PROGRAM" run ring.asm --input input > dump
timeout 10 "$PROGRAM" history ring.asm dump --search 1000 --last 1000 > history
seq 0 6000 | awk '{
  for (end = 32; end <= 33; end++) printf "%08x\n%08x\n%08x\n", end, 256 + $1 % 10, end
}' | tail -n 429 > expected
addresses | diff expected -

# A walk runs off the end of 6,144 nodes. Each pointer starts with all of memory as candidates.
cat > list.asm <<'END'
        mov r1, 0x1000
build:  in r3
        store [r1], r3
        store [r1 + 1], r2
        mov r2, r1
        add r1, r1, 2
        bltu r1, 0x4000, build
walk:   load r3, [r2]
        beq r3, 5, found
        load r2, [r2 + 1]
        jump walk
found:  halt
END
seq 100001 106144 > input
"$PROGRAM" run list.asm --input input > dump
timeout 10 "$PROGRAM" history list.asm dump --search 20000 > history
# The log begins and ends with a jump, so its 4,096 branches have 4,095 nodes between them.
seq 4094 -1 0 | awk '{ printf "%08x\n%08x\n", 4096 + 2 * $1, 4097 + 2 * $1 }' > expected
addresses | diff expected -

# The same walk adds 1 to each key. Until it's found, each of those stores could be anywhere, which
# mustn't slow the search of the steps after it.
sed 's/beq r3, 5, found/&\nadd r3, r3, 1\nstore [r2], r3/' list.asm > update.asm
"$PROGRAM" run update.asm --input input > dump
timeout 10 "$PROGRAM" history update.asm dump --search 6000 --last 6000 > history
seq 999 -1 0 | awk '{ at = 4096 + 2 * $1; printf "%08x\n%08x\n%08x\n", at, at, at + 1 }' |
  tail -n +2 > expected
addresses | diff expected -

# Every pointer comes from the input and could be almost anywhere, so the search soon gives up.
cat > wild.asm <<'END'
again:  in r1
        load r2, [r1]
        in r1
        in r2
        store [r1], r2
        add r9, r9, 1
        bltu r9, 6000, again
        trap
END
seq 16 18015 > input
"$PROGRAM" run wild.asm --input input > dump
"$PROGRAM" history wild.asm dump > expected
timeout 10 "$PROGRAM" history wild.asm dump --search 30000 > history
diff expected history

# Each of twenty jobs is found by its tag, and has the given words stored beside that in turn.
search_jobs() {
  echo "storing $*"
  {
    seq 20 | awk '{ print "data", $1 * 3001, "0xcafe" }'
    printf 'again: in r1\nload r2, [r1]\nbne r2, 0xcafe, bad\n'
    printf 'store [r1 + 1], %s\n' "$@"
    printf 'jump again\nbad: trap\n'
  } > jobs.asm
  { seq 0 4999 | awk '{ print ($1 % 20 + 1) * 3001 }'; echo 99; } > input
  "$PROGRAM" run jobs.asm --input input > dump
  timeout 5 "$PROGRAM" history jobs.asm dump --search 100 > history

  # These are the last load that found a tag, and the first.
  seq 16 | awk 'BEGIN { print "  candidates: 20" } { printf "  @%08x = 0000cafe\n", $1 * 3001 }' \
    > expected
  printf 'back %d\nwhere\n' $(($# + 6)) | timeout 1 "$PROGRAM" step jobs.asm dump > shown
  tail -n 17 shown | diff expected -
  printf 'goto 2\nwhere\n' | timeout 5 "$PROGRAM" step jobs.asm dump > shown
  tail -n 17 shown | diff expected -
}

search_jobs 1 2
search_jobs 0x7fffffff 0x80000000
search_jobs 0xca00 0xfe
search_jobs 1 0x100 0x10000 0x1000000
