; Builds a list of four keys from the input, and looks for a 5. A node is a key and a link.
        mov r1, 0x1000
build:  in r3
        store [r1], r3
        store [r1 + 1], r2
        mov r2, r1
        add r1, r1, 2
        bltu r1, 0x1008, build
walk:   load r3, [r2]           ; the bug: nothing stops at the end of the list
        beq r3, 5, found
        load r2, [r2 + 1]
        jump walk
found:  halt
