# flowmap
flowmap is for someone who maintains old firmware, and has its image but no source or symbols. It follows the code from the entry points that you give it, and recovers the functions, their basic blocks and their jump tables. It also says which bytes are code, which are data and which are unknown. Where it can't prove where a jump goes, it says so, and you can tell it.

The image is for Wren, an invented machine that [MACHINE.md](MACHINE.md) defines.

## Running it
Build the program, and give it an image and the address at which that's loaded:

    stet build
    tmp/main examples/thermostat.bin --base 0x1000

The report begins like this, and goes on to list each function's blocks, instructions, tables and edges. [examples/](examples) has all of it, and the image's source.

    bytes      97 (64 code, 18 data, 15 unknown)
    functions  3 (2 never returning)
    blocks     12
    indirect   2 (1 unresolved)
    conflicts  1
    dead ends  0

    unresolved
      0x0000103d: its target is read from outside the image

    conflicts
      0x00001056 starts inside the instruction at 0x00001054

    map
      0x00001000-0x00001015  code     22
      0x00001016-0x00001025  data     16
      0x00001026-0x00001041  code     28
      0x00001042-0x0000104c  unknown  11

### From an unresolved jump to a hint
The usual next step is to look at each address under `unresolved`, since code that's only reached from there is missing from the report. Further down, the report has the block that ends at 0x103d:

      block 0x00001037
        0x00001037  761800000020  ldw r1, [0x20000000]
        0x0000103d  21            call r1
        unresolved: its target is read from outside the image
        -> resume 0x0000103e

This call goes through a pointer in RAM, so the image can't say where it leads. Suppose that you know that the pointer holds one of two routines. Write that in a file of hints, as [examples/thermostat.hints](examples/thermostat.hints) does:

    name 0x104d self_test
    name 0x1058 panic
    targets 0x103d 0x104d 0x1058  # The routines that the pointer in RAM may hold.

Then run the program again:

    tmp/main examples/thermostat.bin --base 0x1000 --hints examples/thermostat.hints

The block now has an edge to each routine, and any code that they lead to is found. The call is still marked unresolved, because a hint proves nothing.

      block 0x00001037
        0x00001037  761800000020  ldw r1, [0x20000000]
        0x0000103d  21            call r1
        unresolved: its target is read from outside the image (2 targets given)
        -> call 0x0000104d self_test
        -> call 0x00001058 panic
        -> resume 0x0000103e

If a jump goes through a table of addresses that you can see in the image, a `table` hint saves listing them. [Hints](#hints) has all the kinds.

### Options
| Option | Meaning |
|-|-|
| `-b`, `--base ADDRESS` | The image's first byte is loaded here. The default is 0. |
| `-e`, `--entry ADDRESS` | Code is known to start here. This may be repeated, and with none, the base is used. |
| `--hints FILE` | The file has what you know about the image. |
| `-f`, `--format FORMAT` | The report is `text`, `json`, or `dot` for a Graphviz graph of each function. src/json_report.stet has the schema of the JSON. |
| `--function ADDRESS` | Only the function that starts here is printed. |

The first of these commands prints JSON for two entry points, and the second prints one function's graph:

    tmp/main examples/thermostat.bin -b 0x1000 -e 0x104d -e 0x1058 --format json
    tmp/main examples/thermostat.bin -b 0x1000 --function 0x1000 --format dot

An address is decimal, or hex after `0x`. The exit code is 0 for any report, even one with conflicts, 2 for a bad option, image or file of hints, and 3 if output was lost. If the reader of a pipe goes away, as with `| head`, it's 141.

## Reading the report
- **Code** is what the graph reaches. **Data** is the entries of jump tables, what a load reads from an address that never varies, and what a hint says is data. The rest is **unknown**.
- A **conflict** is two instructions that overlap, or an instruction that's also read or hinted as data. Both readings are followed, and the bytes count as code. Just one reader is named, and for a table that's its jump.
- A **dead end** is an edge that leaves the image, or leads to bytes that aren't an instruction.
- An edge is `next`, `jump`, `case` (of an indirect jump), `call`, or `resume` (after a call). A call has no `resume` if its callee never returns, or is assumed not to.
- A function is an `entry`, is `called`, or is `shared`: code that several functions jump into. So no block is listed twice.
- An indirect jump or call is **resolved** if its targets are proven, usually by the bounds check before its table. Any other is **unresolved**, with a reason, and has no targets but those that hints give. [The fine points of tables](#the-fine-points-of-tables) has the rules.

## What's proved and what's only tested
The arithmetic on what a register may hold is proved never to lose a number, and the map is proved to cover each byte once. The analysis as a whole is only tested, against an emulator and against slow, plain versions of it.

### Proved
These steps of the analysis are proved for every input. Putting them together is only tested. That includes reading the hints, finding the instructions and the loads, carrying what's known along the graph's edges, choosing which jumps to resolve, finding which functions never return, and printing the report.

- **The decoder** can't be crashed by any bytes, and each instruction that it returns lies wholly in the image. That it's the right instruction is only tested, and so is that the other steps don't crash.
- **The map** covers each byte exactly once. A byte is code if it's in an instruction that was found. Otherwise it's data if it was found to be read or a hint says so, and unknown if not.
- **The conflicts** name every two of those instructions that overlap, and each one that's read or hinted as data, and nothing else. The proof assumes one instruction to an address. That's only tested, as are the conflicts' order and that none is repeated.
- **What's known of the registers** and the flags stays true across an instruction, along either edge of a branch, and where two paths meet, even if a sum or a product wraps. Forgetting it all after a call is only tested. The proof uses the machine in src/machine.stet, which restates MACHINE.md.
- **A resolved jump's targets** include every address that its register may hold, going by what's known there. They're exactly the range that was worked out for it, or exactly the entries of its table that weren't ruled out.
- **A comparison of a table's entry** rules out exactly the entries that fail it. Combining several comparisons, or two paths, is exact too, or else gives up. That each comparison reaches the jump and every copy of the entry, and that giving up leaves the jump unresolved, is only tested.
- **An index's range** never loses a possible number to a comparison, a sum, a product, a shift, a mask or a meeting of paths. Multiplying it by a constant adds no slots, or else leaves no bound. Nor is one lost when it's thinned to the multiples, or trimmed.
- **A trimmed range** has no number at either end that's remembered as ruled out. That each comparison is remembered, and that each table's range is trimmed, is only tested.

Otherwise the proofs rule out a range that's too narrow, but not one that's too wide. So it's only tested that a checked jump gets resolved, and that its table has just the slots that its check allows. [Known limits](#known-limits) has cases where each of those fails.

### Only tested
These are tested on random, tangled programs, with any base, several entry points and every kind of instruction:
- Each step that an emulator takes is in the graph, up to an unresolved jump, and no function that it returns from is said never to return.
- A load that's said to have a fixed address loads just those bytes in each run.
- When tracking the registers has finished, walking any edge again would allow no more numbers. This test is reported to fail for about one seed in 40,000, where a range with a gap becomes unknown, and that hasn't been fixed.
- The code that's found, and which functions return, agree with a slow, plain version that's given the same jump targets.
- The first and the last of those hold with random, mostly wrong hints too, where the emulator also takes the given edges. Reordering the hints changes only the list of unused ones.
- With random `noreturn` lines as well, the plain version still agrees, also on what's assumed not to return and which lines are set aside. No function that the emulator returns from is said never to return, and all that it runs is in the graph until it leaves the image or passes an unresolved jump or call. What's still reached has the same targets and reads the same data as without them. The unused lines change nothing.

These are tested on random programs of five switches that jump past each other's checks, against a plain version that works out its own targets:
- A resolved jump has just the targets that its checks allow, and a jump that's checked on every path is resolved, unless its own cases could undo that. These checks are all unsigned upper bounds. That other kinds are resolved is tested on random and handwritten cases.
- The same holds with given targets that jump past the checks. With or without them, the limit of 8 attempts leaves a checked jump unresolved in under one program in 10,000.
- The data is just the bytes that are loaded when the program is run with every input that matters.

These are tested on random comparisons that are put in a program's way:
- Comparing a known target, pointer or limit changes neither the targets nor the amount of data.
- Up to four further comparisons add no case to a switch, and one that always goes the same way changes nothing.
- A jump goes to each entry but the one that it tests for.
- With up to four comparisons of an entry or its copies, on one path or two, a jump goes to just the entries that get to it on the emulator.

These are tested on random tables, with slots up to 40 bytes apart:
- The jump has just the slots that its check allows, and only their entries are data, wherever the scaling is put among the steps of the check.
- A signed upper check of a byte, a half or a shifted number gives the same table as an unsigned one.
- With up to six comparisons of the index in any order, the table runs from the first number that passes to the last.
- Where a byte or a half is multiplied and then checked, just the multiples are slots.

These are tested too:
- The encoding agrees with a separate assembler, and the reports with examples.
- The rest of the analysis doesn't crash or hang, on random bytes and on 18 shapes of megabyte image. Some of those have tables that are read and then refused, or reach a limit on work. Seven more shapes have 100,000 hints, 4,000,000 hinted entries, or both.

## Hints
A file of hints has one on each line. Spaces or tabs separate words, `#` starts a comment, and numbers are written as addresses are.

| Hint | Meaning |
|-|-|
| `entry ADDRESS` | This is the same as `--entry`. |
| `name ADDRESS NAME` | This names any address in function headings and edges, and makes nothing code. NAME has ASCII letters, digits and underscores, and doesn't start with a digit. |
| `data START SIZE` | Those bytes are data. An instruction that touches them is still code, and a conflict. |
| `targets SITE ADDRESS...` | The indirect jump or call at SITE may go to those addresses. Several hints for one site add up. |
| `table SITE START COUNT [STRIDE]` | SITE has a table of COUNT four-byte entries, which are STRIDE apart, or 4 by default. Each is `data`, and those that aren't 0 are `targets`. |
| `noreturn ADDRESS` | The routine there, inside or outside the image, is assumed not to return. This doesn't make it an entry point. |

- An unresolved site's **given targets** are followed as `case` or `call` edges. What's known of the registers carries along a case, so it may prove a table beyond it, or undo another jump's check.
- The list may be incomplete, so the site is still unresolved, and assumed able to return. Its reason ends with a count, such as `(2 targets given)`.
- A resolved site ignores its given targets. A `targets` or `table` line whose site is resolved, or isn't an indirect jump or call that was found, is listed under **unused hints**. Its entries are still data. [NOTES.md](NOTES.md) has a corner where such a line still matters, among jumps that undo each other's checks.

Code that can't be seen is assumed to return, unless a `noreturn` line says otherwise:
- A call to that routine has no `resume`. A resolved indirect call resumes if a direct call to any of its targets would, and an unresolved one always does. Jumps to the routine aren't affected.
- The line proves nothing. Every indirect jump, indirect call and load that's still reached is judged just as it is without it.
- Its heading says **assumed not to return**, and it isn't counted as never returning. In JSON, `"assumed_not_to_return":true` follows its `"may_return":true`.
- The hint may be wrong, so a function that calls or jumps to the routine still `may return` if it would have. Give it a line of its own.
- The line has no effect on a routine that's found never to return anyway, or on one that gets to a `ret` without leaving the image or passing an unresolved jump or call. That one still reads `may return`, and its calls resume.
- The line is listed under unused hints if no `call` edge leads to ADDRESS, or else if its routine gets to a `ret` in that way. In JSON those reasons are `not_called` and `returns`.

The file is refused, with the number of its first wrong line, for:
- an unknown word, too few or too many words, or a bad number or name
- a SIZE or COUNT of 0, or a STRIDE under 4
- an entry point, a SITE, or a byte of data or of a table's entry outside the image
- a second name for an address, or a second address for a name
- more than 4,000,000 table entries in all.

## Known limits
### Jumps that are left unresolved
These jumps are left unresolved, though their index is checked. A `table` hint helps, or a `targets` hint if the entries aren't whole addresses.
- The mask is the left operand of the `and`, as in `mov r0, 1; and r0, r2`.
- The entries are offsets from a base that's loaded from the image, and the index starts as a constant.
- A state machine starts from a constant, and its limit is the left operand of the `cmp`. Whether that's resolved can depend on where the image is loaded.
- A branch that's never taken gets to the check, as well as an indirect jump.
- Ten or more checks with ever wider limits lead to one jump, even if there's no loop.
- The index is a counter that starts at 0 and has only a signed upper check, as in `for (int i = 0; i < 2; i++)`.
- The index is pushed and popped after its check, or is multiplied by a shift and an add.
- The table has a null slot, whose index a `jeq` takes out of the middle.
- The default target is put in the jump's register before the check.
- The entries are relative to their own addresses.
- A pointer steps through a table of words.

### Spare slots
These tables get a slot that the program never uses. Whatever it leads to is called code, with no warning.
- A loop's counter starts at 1, and the jump goes through the slot for one less. With only an upper check, the word before the table is followed too.
- A `jeq` to the jump lets a whole earlier range through. After `and r0, 3; cmp r0, 1; jeq on; jae out; on:` the table has four entries, though only 0 and 1 get there.
- A `jeq` rules out the last slot of a known index, and 0 is then added to that index. [NOTES.md](NOTES.md) has an example.

### Hints that may surprise you
- A `targets` line can make its own site vanish, if a given target skips the check of the switch that leads to that site. The line is then listed as unused, with nothing to say that it was the cause.
- A second `--hints` replaces the first, though a second `--entry` adds to it.

## The fine points of tables
An indirect jump or call is resolved if, on every path to it, its register has one constant, an entry of a table whose index is bounded, or the address of a slot in such a table of `jmp`s. Entries may be 1, 2 or 4 bytes, and may be shifted left and added to a base.
- The bound may be signed or unsigned comparisons, or a mask, any distance back. A signed upper check is enough for the result of `ldb`, `ldh` or `shr`.
- A table runs from the first number that its checks let through to the last, whatever their order, and whether they're signed, unsigned or rule out one number. An index that's taken out of the middle is still followed, and a test that lets only an equal number through is no bound. Checks count together while the index is only copied, added to, or multiplied without wrapping. Across any other step, only the range that they've left so far counts.
- The slots may be any distance apart, if they don't overlap. The index may be copied, scaled and added to after its check, between the `cmp` and the branch, or on a copy before the `cmp`.
- A byte or a half may also be multiplied first, and the product checked. Only the multiples are then slots. A product that may wrap has a slot for each number that passes, unless its factor is a power of two.
- A known number that's loaded through just as it was last compared is a **pointer**, and only its own entry is read. It counts as an **index** instead, whose table has all that its checks allow, if it has been scaled since any check, or added to since the last. That includes a load's displacement, as in `[r2+1]`. It's still a pointer if those slots would overlap or leave the image.
- An entry that comparisons with constants rule out on every path is **passed over**: it's data, but not a target.

Any other indirect jump or call is unresolved. That includes these, as well as the [known limits](#known-limits):
- An index that's kept in memory or across a call after its check, or that comes out of another table with no check of its own.
- A copy of an index whose own register was changed before the check, even by adding a constant.
- A jump whose own cases get back to it without its check, though the report leaves those cases out.
- A jump that passes over all of its entries.
- Some tables whose index has more than 12 comparisons on one path. Only 16 separate stretches of ruled-out numbers are remembered, and past that the closest are lumped together. A table that would end inside such a lump is unresolved.
- An entry for which more than 8 separate stretches of numbers are ruled out. A range and two single numbers make at most 4. Those from before and after a shift count separately. If two paths compare a 4-byte entry on different sides of a shift, even one range on each may be too many.

## Speed
A megabyte of firmware takes about 0.3 seconds and 45 MB, and 15 megabytes about 4 seconds. A million unresolved calls take about 2 seconds. Each jump's table is read and listed separately, so jumps that share a table multiply: 3,000 jumps through 3,000 entries make nine million edges, and take about 2 seconds and 370 MB.

A megabyte of firmware with 100,000 overlapping hints takes about 0.4 seconds. Four million given edges take about 1 second, or 3 if they keep undoing other jumps.

With any `noreturn` line the edges are followed a second time, which adds little. 100,000 such lines take under a second.

There are limits on the table entries that are read, the steps that are walked, and the times that the analysis starts again. [NOTES.md](NOTES.md) has the numbers. Past a limit, jumps are left unresolved as "too much work". The costliest image found so far is 430 KB, with 32 million edges in one function. It takes about 11 seconds and 1.4 GB, or 3.3 GB as JSON.

## Finding your way in the code
src/analysis.stet runs the passes in order, so start there. src/explore.stet takes turns between following edges, in src/flow.stet, and tracking the registers, in src/tracker.stet. The top of src/facts.stet says how what's known about a register is put together. [NOTES.md](NOTES.md) has the rules that a change has to keep.

Most tests are beside their modules, and those in src/reports/ compare whole reports. Their images are written for the assembler in src/assembler.tests. `stet prove` proves the claims, and `stet test --scripts` runs the tests and the large images in test/.
