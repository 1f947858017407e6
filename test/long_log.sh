#!/bin/sh
# Works back through long logs with the built program, $PROGRAM. It runs in an empty folder.
set -eu

# A seed is scrambled 100,000 times, in memory, beside stores to addresses that can't be recovered.
# The log drops the first jump, and the run's start with it, so the seed can only come from undoing
# every round.
cat > scramble.asm <<'END'
        jump lost
lost:   jump start
start:  in r1
        store [0x20], r1
again:  load r1, [0x20]
        mul r1, r1, 69069
        add r1, r1, r9
        store [0x20], r1
        in r2
        and r2, r2, 0xfff
        store [0x1000 + r2], r1
        add r9, r9, 1
        bltu r9, 100000, again
        trap
END
{ echo 0xc0ffee42; seq 100000; } > input
"$PROGRAM" run scramble.asm --input input --branches 100000 > dump
grep -qx 'dropped 1' dump
"$PROGRAM" history scramble.asm dump > history
[ "$(wc -l < history)" -eq 900005 ]
sed -n 3p history | grep -q 'in r1  *r1 = c0ffee42$'
sed -n 9p history | grep -q 'in r2  *r2 = ________$'

# Each of 4,096 stores could have touched any word of a table, and is placed by what it left there.
cat > scatter.asm <<'END'
again:  in r1
        and r1, r1, 0xfff
        mul r2, r2, 69069
        add r2, r2, 1
        store [0x1000 + r1], r2
        add r9, r9, 1
        bltu r9, 4096, again
        trap
END
seq 4096 > input
"$PROGRAM" run scatter.asm --input input > dump
"$PROGRAM" history scatter.asm dump > history
sed -n 's/.*store.*@\(.*\) = .*/\1/p' history > addresses
awk '{ printf "%08x\n", 4096 + $1 % 4096 }' input | diff - addresses

# Stores go to two tables by turns, while a loop adds up an array that neither can reach. This takes
# about a second, unless each word outside the tables is compared with every store. The two jumps
# again make the log drop the run's start.
cat > tables.asm <<'END'
        jump lost
lost:   jump again
again:  and r8, r9, 0x3fff
        load r3, [0xc000 + r8]
        add r4, r4, r3
        in r1
        and r2, r1, 0x3fff
        store [0x4000 + r2], r1
        store [0x8000 + r2], r1
        add r9, r9, 1
        bltu r9, 100000, again
        trap
END
seq 100000 > input
"$PROGRAM" run tables.asm --input input --branches 100000 > dump
printf 'goto 0\nmem 0x10 65520\n' | timeout 20 "$PROGRAM" step tables.asm dump > words
[ "$(grep -c '@0000[0-3c-f]... = 00000000' words)" -eq 32752 ]

# One field of a table of records is read, while the fields on each side of it are written. This
# takes well under a second, unless each read is compared with every store.
{
  echo 'next:'
  for _ in 1 2 3 4 5 6 7 8; do
    cat <<'END'
        in r1
        and r1, r1, 0x7ffc
        store [0x8000 + r1], r1
        store [0x8003 + r1], r1
        add r5, r5, 4
        and r6, r5, 0x7ffc
        load r2, [0x8001 + r6]
END
  done
  printf 'add r7, r7, 1\nbltu r7, 5000, next\ntrap\n'
} > records.asm
seq 40000 > input
"$PROGRAM" run records.asm --input input > dump
timeout 5 "$PROGRAM" history records.asm dump > history
[ "$(grep -c 'load.*r2 = 00000000 from' history)" -eq 32768 ]

# Makes a list of the nodes in the file input, and expects each to be recovered.
recover_list() {
  echo "$1, $2"
  echo 0 >> input
  "$PROGRAM" run "$1" --input input --branches 1000000 > dump
  timeout 5 "$PROGRAM" history "$1" dump > history
  sed -n 's/.*in r1  *r1 = //p' history > nodes
  awk '{ printf "%08x\n", $1 }' input | diff - nodes
}

# Each store is placed by the one after it, and until then could explain any word of the dump.
printf 'again: in r1\nstore [r1], r2\nmov r2, r1\njump again\n' > single.asm
seq 30000 | awk '{ print 256 + $1 * 40503 % 65279 }' > input
recover_list single.asm scattered

printf 'mov r2, 0x20\nagain: in r1\nstore [r2], r1\nstore [r1 + 1], r2\n' > double.asm
printf 'mov r2, r1\njump again\n' >> double.asm
seq 16000 | awk '{ print 256 + 2 * ($1 * 20251 % 32633) }' > input
recover_list double.asm scattered

# The time mustn't depend on the order of the nodes, or on where in the log a list is made.
shuffled() {
  awk '{ seed = (seed * 69069 + 1) % 2147483647; printf "%d %d\n", seed, $1 }' |
    sort -n | cut -d ' ' -f 2
}

for order in cat tac shuffled; do
  seq 16 65535 | $order > input
  recover_list single.asm $order
  seq 256 2 65534 | $order > input
  recover_list double.asm $order
done

# Prints a loop with the label $1, which pushes nodes on a list in the register $2 until it reads 0.
push_nodes() {
  printf '%s\n' "$1: in r1" "beq r1, 0, $1_end" "store [r1], $2" "mov $2, r1" "jump $1" "$1_end:"
}

{ push_nodes first r2; push_nodes second r3; echo trap; } > two.asm
{ seq 256 20255 | shuffled; echo 0; seq 30000 49999 | shuffled; } > input
recover_list two.asm shuffled

# Each word of this table is in doubt until the list's last store has been placed.
{
  printf 'fill: store [0xc000 + r3], 77\nadd r3, r3, 1\nbltu r3, 0x4000, fill\n'
  push_nodes push r2
  printf 'wait: add r9, r9, 1\nbltu r9, 100000, wait\ntrap\n'
} > middle.asm
seq 256 30255 | shuffled > input
recover_list middle.asm shuffled

# Each load of this table waits on two stores at once, since a link and a tag blank different bits.
{
  push_nodes push r2 | sed 's/^store.*/&\nstore [r1 + 1], 0x10000/'
  printf 'scan: load r5, [0xc000 + r9]\nadd r9, r9, 1\nbltu r9, 0x4000, scan\ntrap\n'
} > tagged.asm
seq 256 2 40255 | shuffled > input
recover_list tagged.asm shuffled
