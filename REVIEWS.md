# Reviews
Of the bugs below, 1 and 4 of the first review and 1 to 3 of the second have been fixed. The other four are still open, and each leaves a checked jump unresolved. The first review's questions 1 to 3 are settled.

## 2027-01-06, of b0fc99c
Each image is given in hex. Write it to a file, and run `tmp/main FILE --base 0x1000`. In the listings, `dispatch` is short for `shl r0,2; ldw r1,[r0+T]; jmp r1`.

### Bugs, worst first
**1. A `jeq` before a bounds check leaves a slot beyond the table's end, and text becomes code.**

    in r0,0; cmp r0,2; jeq no; ja no; dispatch
    no: halt; a: halt; b: halt
    T: .word a, b
    .word message; message: "Hello"

    2800590002800c850a5600027610161000001902020214100000151000002210000048656c6c6f

- Right: 2 entries, with the pointer and the message unknown. Only 0 and 1 pass this ordinary three-way comparison. By rule 8 in NOTES.md no slot beyond the bound makes anything code, and the settled exception is for an index in the *middle* of a table. With the branches swapped (`850c800a` for `800c850a`), the answer is right.
- Seen: the jump is resolved with 3 entries. The pointer is data, and "He" is code (`mul r6, r5`), with a false dead end. If the pointer leads to a `ret` instead, the function wrongly gains that block and reads `may return`, with no warning at all.
- The low end does it too. `cmp r0,0; jeq no; cmp r0,2; ja no; sub r0,1; dispatch` should have 2 entries, as it does with the checks swapped. It's unresolved, as "an entry of its table doesn't lead to an instruction": `28005900008012590002850d52000156000276101c100000190202021a1000001b100000`.

**2. A mask is no bound if it's the left operand.**

    in r2,0; mov r0,1; and r0,r2; dispatch
    a: halt; b: halt; T: .word a, b

    2a0050000143025600027610131000001902021110000012100000

- Right: 2 entries, and `never returns`. README.md says that a mask is a bound, and lists no exception for this. `and r2,r0`, with r2 as the index, gives that answer.
- Seen: unresolved, as not bounded. The table and both cases are unknown, and the function reads `may return`.

**3. A table of offsets is unresolved if its base is loaded from the image and its index starts as a constant.**

    mov r0,0
    top: and r0,1; ldb r1,[r0+T]; ldw r2,[base]; add r2,r1; jmp r2
    a: in r0,0; jmp top
    b: halt
    T: .byte 0, b-a; base: .word a

    50000053000174101a10000076281c10000041211a2800a0ea02000415100000

- Right: 2 entries, and `never returns`. The index is masked on every path, and README.md lets entries be added to a base. Any one of `in r0,0` at the start, `mov r2,a`, or `add r1,r2; jmp r1` gives that answer.
- Seen: unresolved, as not bounded. Both cases are unknown, and the function reads `may return`.

**4. A `noreturn` line can turn `never returns` into `may return`.** This is minor, since it was only seen with a jump that the hint leaves no way to run.

    in r0,0; cmp r0,0; jgt on; call 0xfc0
    on: cmp r0,1; jae end; add r0,end; jmp r0
    end: halt

    28005900008902a2b759000183076100151000001802

- Right: `never returns` with the hint `noreturn 0xfc0`, as without it. The ticket says that "a routine that's found never to return without the hint is reported as now".
- Seen: with the hint, the jump is unresolved and the function reads `may return`.

### For the owner to decide
These look deliberate, but could hurt a user.
1. **A `noreturn` line is set aside without a word.** For `call reset; "Hello"; reset: out r0,0; ret` (`a20648656c6c6f00300003`), `noreturn 0x1008` has no effect, and isn't listed as unused. The message is still decoded. A main loop whose `ret` is behind a branch that's never taken gets the same. The ticket makes no such exception. Should the hint win, or should the report at least say that it lost? See the first open question in NOTES.md.
2. **`noreturn` doesn't pass up through a wrapper.** For `call f; "Hello"; f: mov r1,0x9000; call r1; ret` (`a20648656c6c6f006001009000002103`) with `noreturn 0x9000`, the message is still decoded. See the second open question.
3. **A wrong `noreturn` line can resolve a jump that isn't proven.** `in r0,0; cmp r0,1; jbe on; call 0xfc0; on: dispatch` is resolved only with `noreturn 0xfc0`, and nothing in the report shows that it rests on the hint. NOTES.md allows that, but its rule 3 says "however wrong they are".
4. **A second `--hints` replaces the first,** silently, though a second `--entry` adds up.
5. **Some ordinary switches stay unresolved:** one on a counter that starts at 0 and has a signed upper check (`for (int i = 0; i < 2; i++)`), one whose index is pushed and popped after its check, and one with a null slot whose index a `jeq` takes out of the middle.

### What was tried
- About 45 handwritten programs: checks in different orders, clamps, masks, loops, loaded bases, null entries and `noreturn` lines. Four were run at 65 bases each.
- 60,000 random programs, each with no hints, with given targets, and with `noreturn` lines too, against a separately written decoder and emulator. A quarter had up to four damaged bytes, and lay at 0, across 2³¹ or at the top of memory. No step that ran was missing from the graph, no function that returned was said never to, and the map's code and every `resume` agreed with the graph. One program showed bug 4.
- Seven new shapes of 0.5 to 1 MB, including 300,000 hints and a million targets on one line. The slowest, with 13 million edges, took 4 seconds. A thousand jumps that undo themselves reached no limit.
- Odd files of hints (empty, byte-order mark, CR, UTF-16, control bytes, huge numbers), links, pipes, folders, a full disk, and the report piped back in. Nothing crashed.
- Not tried again, since the project's tests pin them: the limits on work, and the unused hints that matter among jumps that undo each other.

## 2027-01-06, a second review, of edcb0c7
The code hasn't changed, so the four bugs above are still open. These images are run in the same way.

### Bugs, worst first
**1. Checking a known pointer makes a byte load read the whole range, so a jump gains false targets.**

    mov r2,C; cmp r2,C; jb no; cmp r2,end; jae no
    ldb r1,[r2]; add r1,a; jmp r1
    no: halt; a: halt; ret
    C: .byte 0, 1; end:

    6002231000006902231000008212690225100000830a701200610121100000190202030001

- Right: one target, `a`, one byte of data, and `never returns`. README.md says that comparing a known address "changes neither the targets nor the amount of data". That's the answer without the check, and the target is right with `ldh` or `ldw` and entries to match.
- Seen: a table of 2 entries. The `ret` is code and the function reads `may return`, with no warning.
- At base 0, the default, an upper check is enough, and the image's own code is taken for the table. A limit is lost in that way too. `mov r2,n; cmp r2,end; jae no; ldb r3,[r2]; in r0,0; cmp r0,r3; jae no; dispatch`, with `n: .byte 2`, has 2 entries when assembled for 0x1000, or without the first check. Run this one with `--base 0`, and it's unresolved: `60022c00000069022d000000831370320028004903830a56000276102400000019020202220000002300000002`.

**2. An unsigned lower check is forgotten among signed ones, so the slot before a table is followed.**

    in r0,0; cmp r0,1; jb no; cmp r0,2; jgt no; cmp r0,0; jlt no; sub r0,1; dispatch
    no: halt; a: halt; b: halt
    .word message; T: .word a, b; message: "Hello"

    280059000182175900028912590000860d520001560002761025100000190202022d1000001f1000002010000048656c6c6f

- Right: 2 entries, since only 1 and 2 pass (rule 8 in NOTES.md). The four orders of the checks that don't end with the `jlt` give that answer. Unlike the first review's bug 1, this has no test for equality.
- Seen: resolved with 3 entries, from T-4. "He" is code, with a false dead end.

**3. If a byte is multiplied by 3 and then checked, the bytes between entries are followed.**

    ldb r0,[r6]; mul r0,3; cmp r0,3; ja no; ldb r1,[r0+T]; add r1,a; jmp r1
    no: halt; a: halt; b: halt; "Hello"
    T: .byte 0, 2, 2, 1

    700600580003590003850d7410201000006101191000001902020248656c6c6f00020201

- Right: 2 entries, at T and T+3, or else unresolved. A byte's product can't wrap, and by rule 8 no byte between entries makes anything code. The same program with records of 4 bytes gets 2 entries.
- Seen: resolved with 4 entries. "He" is code, with a false dead end. With `mul r0,12` and `ldw`, the jump is unresolved, as "the entries of its table would overlap", though they're 12 apart.

**4. A state machine whose limit is the left operand is resolved or not, depending on where it's loaded.**

    mov r0,0
    top: mov r2,2; cmp r2,r0; jbe no; dispatch
    no: halt; a: in r0,0; jmp top; b: halt
    T: .word a, b

    5000005002024920840a56000276101211000019022800a0ea020d11000011110000

- Run this one with `--base 0x10f8`.
- Right: 2 entries, and `never returns`, since the index is checked on every path. Assembled for each base from 0x1000 to 0x11ff, it gets resolved at all but 0x10f8, 0x10f9, 0x11f8 and 0x11f9.
- Seen: unresolved, as not bounded. Both cases are unknown, and the function reads `may return`.
- With `jb no; jeq no` for the `jbe no`, it fails at 0x1000 too, with the false reason "its target is read from outside the image": `5000005002024920820c800a56000276101c10000019022800a0e802171000001b100000`. That's resolved with `in r0,0` at the start, or with the operands and the condition swapped.

**5. A jump right after its check is unresolved, if a branch that's never taken gets there as well as an indirect jump.**

    mov r0,0; cmp r0,1; ja on; mov r1,on; jmp r1
    on: add r0,1; cmp r0,1; ja no; dispatch
    no: halt; a: halt; b: halt
    T: .word a, b

    500000590001850760010f10000019510001590001850a560002761024100000190202022210000023100000

- Right: resolved, with `b` as a target, and `never returns`. Nothing skips the check, and `jmp on` for `mov r1,on; jmp r1` gives that answer.
- Seen: unresolved, as not bounded, and the function reads `may return`. It also happens when `on` is both a case and the default of an earlier switch.

### For the owner to decide
1. **A counter that starts at 1 gets a slot for 0.** In a loop that begins with `mov r0,1`, jumps through slot r0-1 and ends with `add r0,1; cmp r0,2; jbe top`, the word before the table is followed, and text becomes code: `5000014020560202761219100000190151000159000284eb0225100000101000000f10000048656c6c6f`. "A table is as long as its check says" allows that, but the loop is an ordinary one.
2. **A hint can make its own site vanish.** The report for `2800590001850a56000276101610000019020228001d1210000013100000` lists 0x1015 as unresolved. With `targets 0x1015 0x1007`, which skips the check of the switch that leads there, the switch loses its cases, and the hint is unused: "no indirect jump or call was found at 0x00001015". Nothing says that the hint caused that. NOTES.md describes such a corner only for "resolved without it".
3. **A `jeq` to the dispatch lets a whole earlier range through.** `and r0,3; cmp r0,1; jeq on; jae no; on: dispatch` has 4 entries, though only 0 and 1 get there. It follows from a test for equality being no bound, but the spare slots are past the table's end.
4. **The limit of eight widenings also applies where there's no loop.** Ten checks `cmp r0,N; jbe go`, for N from 0 to 9, leave the jump at `go` unresolved. Nine are fine.
5. **More ordinary switches stay unresolved:** one whose default is put in the jump's register before the check, one that multiplies by 5 with a shift and an add, one whose entries are relative to their own addresses, and a pointer that steps through a table of words.

### What was tried
The first review looked mostly for code that's missing. This one looked for spare targets, and for answers that change when they shouldn't.
- About 90 handwritten programs and variants: checked pointers, loops, mixed checks and checks of a product.
- 25,000 random runs of up to four checks, clamps, sums and shifts, against the exact set of indexes that pass. No resolved jump missed one. About 4% had spare slots and 5% were unresolved. I read about 30 of those, which nearly all came from a branch that's never taken, or from a width or a shift being no bound, as NOTES.md allows.
- 1,313 images of nested switches, loops and calls, as a compiler might write them, of up to half a megabyte. Each was run with no hints, with `entry` lines and with right `table` lines. Every checked switch that was reached had exactly its cases.
- 30,000 small tangled programs with hints. Text, JSON and Graphviz had the same edges, `--function` agreed with the whole report, and each block was in one function, entered only at its start. Reversing and repeating the hints, or moving the base, changed no answer. Seven programs without hints, and eight with them, left a jump unresolved right after its check, which led to bug 5. In nine, removing the unused hints changed the report, which led to question 2.
- Nine new large shapes, including a switch of 65,536 cases, 1.5 million conflicts, and 1,700 jumps through a table that lies in code. That last one reached the limit on entries and was the slowest, at 4 seconds and 870 MB. Nothing crashed.
- What README.md calls proved wasn't checked again, as the issue asked.
