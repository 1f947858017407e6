#!/bin/sh
# Gives long runs their input, with the built program, $PROGRAM. It runs in an empty folder.
set -eu

# Numbers are appended to a buffer until it runs off the end of memory. This takes under a second,
# unless each word of the dump is compared with every store.
cat > append.asm <<'END'
top:    data 0x20 0x100
again:  in r1
        load r2, [top]
        store [r2], r1
        add r2, r2, 1
        store [top], r2
        jump again
END
seq 70000 | awk '{ seed = (seed * 69069 + 1) % 2147483647; printf "%d\n", seed }' > input
for branches in 4096 100000; do
  "$PROGRAM" run append.asm --input input --branches $branches > dump
  timeout 5 "$PROGRAM" history append.asm dump --input input > history
  sed -n 's/.*store \[r2\].*@//p' history > stores
  awk 'NR <= 65280 { printf "%08x = %08x\n", 255 + NR, $1 }' input |
    tail -n $((branches - 1)) | diff - stores
done

# The number is read 20,000,000 branches before the log begins, and is wiped before the crash.
cat > wait.asm <<'END'
        in r1
again:  add r9, r9, 1
        bltu r9, 20004097, again
        add r1, r1, 1
        mov r1, 0
        trap
END
echo 0xc0ffee41 7 > input
"$PROGRAM" run wait.asm --input input > dump
grep -qx 'dropped 20000000' dump
timeout 20 "$PROGRAM" history wait.asm dump --input input --last 3 | grep -q 'r1 = c0ffee42$'
