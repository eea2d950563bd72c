# Notes

## Open questions about the spec
- Should this spare slot be fixed, though that changes an answer? After `mov r0,1; cmp r0,2; jeq no; ja no; add r0,0`, a jump by r0 has 3 slots, where rule 8 allows 2. Of two known numbers that are added, a 0 is taken for the index, so what the `jeq` ruled out is lost. It stays for now, since the tidying that found it was to change no answer.

## Rules that must always hold
1. Every byte of the image is exactly one of code, data and unknown.
2. Nothing that the machine can run is missing from the graph, unless it lies beyond a jump or call that is marked unresolved, or code outside the image comes back where a `noreturn` line says that it doesn't.
3. A jump is resolved only if its targets are proven on every path to it in the graph, including those that hints give, however wrong they are. It then lists every address that it can go to, also where a product or a sum wraps at 2³². Otherwise it's marked unresolved, and nothing but its given targets is called code because of it. So a hint that undoes one jump takes that jump's cases out of the graph, which may leave another resolved.
4. A function that can return is never said not to, however wrong or incomplete the hints are, and the bytes after a call with no `resume` are code only if something else reaches them.
5. Wherever two instructions overlap, or an instruction is also read or hinted as data, the conflict is reported.
6. No image crashes or hangs the command, and a megabyte takes seconds at most, also with 100,000 hints that overlap, unless its graph has tens of millions of edges.
7. Reordering the entry points changes nothing, and reordering accepted hints changes only the list of unused ones.
8. No slot beyond a table's checks, no byte between entries and no entry that's passed over makes anything code, unless a hint gives it to an unresolved jump. Checks that contradict each other keep the latest check's table, less any numbers at its ends that were ruled out one at a time. If that leaves no slot, the jump is unresolved. A known pointer that fails its check is treated in the same way.
9. Every indirect jump, indirect call and load that's still reached has the table, targets, reason and data that it has without the `noreturn` lines.

## Other rules
These are the ones that neither SPEC.md nor README.md gives.

### The graph and the map
- An entry point outside the image is refused, as is an empty image, or one that would run past address 0xffffffff. An entry point that isn't an instruction is a dead end.
- A call ends its block. Code beyond a branch that can never be taken is still followed, with its tables.
- A function may return if it can reach a `ret`, an unresolved jump, an address outside the image, or an instruction that the image's end cuts short, whatever its first bytes are. An invalid instruction stops the machine, as `halt` does, and its bytes aren't code.
- A load with a varying address makes no data and no conflict, even if it may touch code, unless it reads a resolved jump's table. A load from a fixed address across an end of the image makes data of the bytes that are inside.
- An instruction that's both read and hinted as data has a conflict for each.

### What bounds an index
- The width of a load and a right shift aren't bounds by themselves. A mask is one only if its bits are adjacent. A left shift and then a right shift count as a mask.
- A signed upper check of the result of `ldb`, `ldh` or `shr` gives the same table as an unsigned one, if the shift is by 1 to 31. An index that may be negative, such as a byte less 97, needs a lower check too. Another path may bring a constant or a range that isn't negative, but two different constants that meet are unknown.
- A checked index may be scaled by `shl`, or by `mul` with any positive constant. A product that goes more than once around 2³² is no bound. A check of any other number than the index bounds nothing.
- A byte, a half or a known number that's multiplied and then checked has a slot for each multiple that the check allows, even one that its width rules out. For a byte or a half, that also holds once it's been shifted right or added to, but not after `or` or `xor`. It holds where such products meet, unless one may be negative and has multiples that the other lacks.
- A known index has a table only if all of its slots lie in the image, and it's a pointer where paths meet if it is on either. For any other use, a constant is still known after it's compared.
- Of two constants that are compared, the left one is the index. Of two that are multiplied, it's one that's 0, or else the left one, unless only the right one has been loaded or compared.
- An edge that the index can't take adds no entries to those of one that it can.
- Ranges that meet with a gap between them are no bound, unless another path fills the gap or the index is checked again. Several gaps count as one, from the first to the last. Two lone numbers, of which checks have left at least one, are a table of two slots.
- A range that has been widened eight times at one place in the code becomes unknown there. A number that's ruled out inside a range stays so where paths meet if none of them can bring it, until that set has shrunk eight times at one place.

### A table's entries
- If any entry that a bound allows, and that isn't passed over, doesn't lead to an instruction in the image, the jump is unresolved. So is one through a table with entries for another chip's code, or with null entries that the code doesn't test for, unless address 0 has an instruction.
- An entry is passed over by signed or unsigned comparisons of itself or of a copy, even one that has been shifted or added to. Its case is `null` in JSON.
- An entry that's checked and then indexes a second table gives that table. If its range is a table of jumps, that comes before its own table.

### Jumps that undo checks
- Other jumps are judged without the cases of one that undoes its own check. Of jumps that undo each other's checks, some are left unresolved so that the rest hold.
- Say that jump B is unresolved only because a case of jump A skips its check, and B's given target skips A's. Then A counts as undone by its own cases, and B is judged without them. So A is unresolved, and B's hint is listed as "resolved without it", though removing it would swap the two back.
- If a failed attempt followed the given targets of a site that ends up resolved, the analysis is run once more without them, on the steps and entries that are left. The first result stands if that leaves such a site unresolved, or reaches a limit.

### Limits on work
- At most 32 × 2²⁰ table entries are read for each megabyte of the image, or part of one. A jump whose table has more than an eighth of those that are left is unresolved, as `too_costly`.
- The analysis starts again whenever it has followed a jump that turns out to be unproven. After 8 such attempts it stops asking which jump was at fault, and after 12 it leaves every indirect jump and call unresolved, as `too_costly` unless it was already ruled out. That limit is one for the whole image.
- Once 96 × 2²⁰ instructions and edges have been walked for each megabyte, any place where what's known of the registers changes forgets it all. An edge counts for more if it carries many scaled copies or checked entries, and past the limit such an edge forgets it all too. Jumps that this leaves unbounded are `too_costly`.
- Given edges count toward the limits on steps and attempts.
- The limit on hinted table entries counts every `table` line in full, even one that's repeated or unused.

### Hints
- A file of hints may begin with a byte-order mark, and its comments may be in any encoding. Its words and names are case-sensitive.
- A 0 in a `targets` line is a target. A site's count of given targets leaves out repeats, and includes dead ends.
- The path to a `ret` that sets a `noreturn` line aside may go through what the routine calls, but not through a given target.
- A call that loses its `resume` to a `noreturn` line still counts as a way for its function to return, unless the code after it is found never to return without those lines.
