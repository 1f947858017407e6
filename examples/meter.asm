; Adds up readings by channel. The input is pairs of a channel and a reading.
totals: data 0x100 0 0 0 0 0 0 0 0
status: data 0x108 0x200        ; points to where the count of readings is kept

next:   in r1
        in r2
        bltu 8, r1, next        ; the bug: channel 8 gets through
        load r3, [totals + r1]
        add r3, r3, r2
        store [totals + r1], r3
        add r4, r4, 1
        load r1, [status]
        store [r1], r4
        jump next
