# flowmap
Recovers functions, basic blocks and jump tables from a firmware image that has no symbols, and in which code and data are mixed. The image is for Wren, an invented machine that [MACHINE.md](MACHINE.md) defines.

    stet build
    tmp/main examples/thermostat.bin --base 0x1000

The report begins like this, and goes on to list each function's blocks, instructions, tables and edges. [examples/](examples) has all of it, and the image's source.

    bytes      97 (64 code, 18 data, 15 unknown)
    functions  3 (2 never returning)
    blocks     12
    indirect   2 (1 unresolved)
    conflicts  1
    dead ends  0

    unresolved
      0x0000103d: its target is read from outside the image

    conflicts
      0x00001056 starts inside the instruction at 0x00001054

    map
      0x00001000-0x00001015  code     22
      0x00001016-0x00001025  data     16
      0x00001026-0x00001041  code     28
      0x00001042-0x0000104c  unknown  11

| Option | Meaning |
|-|-|
| `-b`, `--base ADDRESS` | Where the image's first byte is loaded. The default is 0 |
| `-e`, `--entry ADDRESS` | An entry point, which may be repeated. With none, the base is used |
| `-f`, `--format FORMAT` | `text`, `json` (src/json_report.stet has the schema), or `dot` for a Graphviz graph of each function |
| `--function ADDRESS` | Print only the function that starts there |

    tmp/main examples/thermostat.bin -b 0x1000 -e 0x104d -e 0x1058 --format json
    tmp/main examples/thermostat.bin -b 0x1000 --function 0x1000 --format dot

An address is decimal, or hex after `0x`. The exit code is 0 for any report, even one with conflicts, 2 for a bad option or image, and 3 if output was lost.

## Reading the report
- **Code** is what the graph reaches. **Data** is the entries of jump tables, and what a load reads from an address that never varies. The rest is **unknown**.
- A **conflict** is two instructions that overlap, or an instruction that's also read as data. Both readings are followed, and the bytes count as code.
- A **dead end** is an edge that leaves the image, or leads to bytes that aren't an instruction.
- An edge is `next`, `jump`, `case` (of an indirect jump), `call`, or `resume` (after a call). A call has no `resume` if its callee never returns.
- A function is an `entry`, is `called`, or is `shared`: code that several functions jump into.
- An indirect jump or call is resolved if, on every path to it, its register has one constant, an entry of a table whose index is bounded, or the address of a slot in such a table of `jmp`s. The bound may be signed or unsigned comparisons, or a mask, any distance back. Entries may be 1, 2 or 4 bytes, and may be scaled and added to a base.
- Any other is **unresolved**, with a reason, and has no targets. That includes an index that's kept in memory or across a call after its check, and one that comes out of another table with no check of its own. If you know the targets, pass them with `--entry`.

## Speed
A megabyte of firmware takes about 0.3 seconds and 35 MB, and 15 megabytes about 3 seconds. The slowest megabyte that the tests have, a million unresolved calls, takes about 2 seconds. Each jump's table is read and listed separately, so jumps that share a table multiply: 3,000 jumps through 3,000 entries make nine million edges, and take about 2 seconds and 370 MB.

## How sure it is
Proved, for every input:
- The map's regions cover each byte of the image exactly once, with no gaps. That each has the right class is only tested.
- No bytes can crash the decoder, and each instruction that it returns lies wholly in the image.
- Narrowing a range of indexes by a comparison never drops one that passes it. Nor does adding a constant, shifting or masking drop a result, and merging two ranges adds and drops nothing, or gives up. That ranges are tight, and that the right one is carried to each jump, is only tested.

Only tested:
- Each step that an emulator takes through a random program is in the graph, up to an unresolved jump, and no function that it returns from is said never to return.
- The code that's found, and which functions return, agree with a slow, plain version that's given the same jump targets. So do the classes and the conflicts.
- Which jumps are resolved, and that an unresolved one leaves no code behind, on handwritten cases.
- The encoding agrees with a separate assembler, and the reports with examples.
- The rest of the analysis doesn't crash or hang, on random bytes and on seven shapes of megabyte image.
