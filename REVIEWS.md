# Reviews

## 2027-01-06, of b0fc99c
Each image is given in hex. Write it to a file, and run `tmp/main FILE --base 0x1000`. In the listings, `dispatch` is short for `shl r0,2; ldw r1,[r0+T]; jmp r1`.

### Bugs, worst first
**1. A `jeq` before a bounds check leaves a slot beyond the table's end, and text becomes code.**

    in r0,0; cmp r0,2; jeq no; ja no; dispatch
    no: halt; a: halt; b: halt
    T: .word a, b
    .word message; message: "Hello"

    2800590002800c850a5600027610161000001902020214100000151000002210000048656c6c6f

- Right: 2 entries, with the pointer and the message unknown. Only 0 and 1 pass this ordinary three-way comparison. By rule 8 in NOTES.md no slot beyond the bound makes anything code, and the settled exception is for an index in the *middle* of a table. With the branches swapped (`850c800a` for `800c850a`), the answer is right.
- Seen: the jump is resolved with 3 entries. The pointer is data, and "He" is code (`mul r6, r5`), with a false dead end. If the pointer leads to a `ret` instead, the function wrongly gains that block and reads `may return`, with no warning at all.
- The low end does it too. `cmp r0,0; jeq no; cmp r0,2; ja no; sub r0,1; dispatch` should have 2 entries, as it does with the checks swapped. It's unresolved, as "an entry of its table doesn't lead to an instruction": `28005900008012590002850d52000156000276101c100000190202021a1000001b100000`.

**2. A mask is no bound if it's the left operand.**

    in r2,0; mov r0,1; and r0,r2; dispatch
    a: halt; b: halt; T: .word a, b

    2a0050000143025600027610131000001902021110000012100000

- Right: 2 entries, and `never returns`. README.md says that a mask is a bound, and lists no exception for this. `and r2,r0`, with r2 as the index, gives that answer.
- Seen: unresolved, as not bounded. The table and both cases are unknown, and the function reads `may return`.

**3. A table of offsets is unresolved if its base is loaded from the image and its index starts as a constant.**

    mov r0,0
    top: and r0,1; ldb r1,[r0+T]; ldw r2,[base]; add r2,r1; jmp r2
    a: in r0,0; jmp top
    b: halt
    T: .byte 0, b-a; base: .word a

    50000053000174101a10000076281c10000041211a2800a0ea02000415100000

- Right: 2 entries, and `never returns`. The index is masked on every path, and README.md lets entries be added to a base. Any one of `in r0,0` at the start, `mov r2,a`, or `add r1,r2; jmp r1` gives that answer.
- Seen: unresolved, as not bounded. Both cases are unknown, and the function reads `may return`.

**4. A `noreturn` line can turn `never returns` into `may return`.** This is minor, since it was only seen with a jump that the hint leaves no way to run.

    in r0,0; cmp r0,0; jgt on; call 0xfc0
    on: cmp r0,1; jae end; add r0,end; jmp r0
    end: halt

    28005900008902a2b759000183076100151000001802

- Right: `never returns` with the hint `noreturn 0xfc0`, as without it. The ticket says that "a routine that's found never to return without the hint is reported as now".
- Seen: with the hint, the jump is unresolved and the function reads `may return`.

### For the owner to decide
These look deliberate, but could hurt a user.
1. **A `noreturn` line is set aside without a word.** For `call reset; "Hello"; reset: out r0,0; ret` (`a20648656c6c6f00300003`), `noreturn 0x1008` has no effect, and isn't listed as unused. The message is still decoded. A main loop whose `ret` is behind a branch that's never taken gets the same. The ticket makes no such exception. Should the hint win, or should the report at least say that it lost? See the first open question in NOTES.md.
2. **`noreturn` doesn't pass up through a wrapper.** For `call f; "Hello"; f: mov r1,0x9000; call r1; ret` (`a20648656c6c6f006001009000002103`) with `noreturn 0x9000`, the message is still decoded. See the second open question.
3. **A wrong `noreturn` line can resolve a jump that isn't proven.** `in r0,0; cmp r0,1; jbe on; call 0xfc0; on: dispatch` is resolved only with `noreturn 0xfc0`, and nothing in the report shows that it rests on the hint. NOTES.md allows that, but its rule 3 says "however wrong they are".
4. **A second `--hints` replaces the first,** silently, though a second `--entry` adds up.
5. **Some ordinary switches stay unresolved:** one on a counter that starts at 0 and has a signed upper check (`for (int i = 0; i < 2; i++)`), one whose index is pushed and popped after its check, and one with a null slot whose index a `jeq` takes out of the middle.

### What was tried
- About 45 handwritten programs: checks in different orders, clamps, masks, loops, loaded bases, null entries and `noreturn` lines. Four were run at 65 bases each.
- 60,000 random programs, each with no hints, with given targets, and with `noreturn` lines too, against a separately written decoder and emulator. A quarter had up to four damaged bytes, and lay at 0, across 2³¹ or at the top of memory. No step that ran was missing from the graph, no function that returned was said never to, and the map's code and every `resume` agreed with the graph. One program showed bug 4.
- Seven new shapes of 0.5 to 1 MB, including 300,000 hints and a million targets on one line. The slowest, with 13 million edges, took 4 seconds. A thousand jumps that undo themselves reached no limit.
- Odd files of hints (empty, byte-order mark, CR, UTF-16, control bytes, huge numbers), links, pipes, folders, a full disk, and the report piped back in. Nothing crashed.
- Not tried again, since the project's tests pin them: the limits on work, and the unused hints that matter among jumps that undo each other.
