# The source of thermostat.bin, which loads at 0x1000. src/assembler.tests describes the notation.

reset:     call.s self_test
serve:     in r0, 0                  # A command, from 'a' to 'd'.
           sub r0, 97
           cmp r0, 3
           ja.s refuse
           shl r0, 2
           ldw r1, [r0+commands]
           jmp r1
commands:  .word warmer, cooler, plugin, refuse
warmer:    ldh r0, [step]
           out r0, 1
           jmp.s serve
cooler:    mov r0, -1
           out r0, 1
           jmp.s serve
plugin:    ldw r1, [0x20000000]      # A pointer in RAM, which nothing proves.
           call r1
           jmp.s serve
refuse:    call.s panic
           .text BAD-COMMAND         # These bytes are never run.

self_test: in r0, 2
           cmp r0, 0
           jeq.s skip+2              # Into the middle of the next instruction, whose 3 is a ret.
skip:      mov r0, 3
           ret

panic:     out r0, 3
           halt

step:      .half 5
           .byte 0xff, 0xff, 0xff, 0xff
