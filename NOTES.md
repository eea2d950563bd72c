# Notes

## Open questions about the spec
- Should a jump have a table if its checks contradict each other, as `cmp r0,5; jb no; cmp r0,1; ja no` do? No number passes, so by rule 8 it shouldn't. For now it keeps the table of the latest check, as other code beyond a branch that's never taken does, since a path that's found later may get to that check. A known pointer that fails its check is treated in the same way.
- Does "however wrong my hints are" reach beyond the graph's paths? A wrong `targets` line can undo jump A, whose cases are then left out. If one of those cases was what skipped jump B's check, B is then resolved, though it isn't without the line. For now that stands, as it does beyond any unresolved jump, and the report does show A as unresolved.

## Rules that must always hold
1. Every byte of the image is exactly one of code, data and unknown.
2. Nothing that the machine can run is missing from the graph, unless it lies beyond a jump or call that is marked unresolved, or code outside the image comes back where a `noreturn` line says that it doesn't.
3. A jump is resolved only if its targets are proven on every path to it, including those that hints give, however wrong they are. Otherwise it's marked unresolved, and nothing but its given targets is called code because of it.
4. A function that can return is never said not to, however wrong or incomplete the hints are, and the bytes after a call with no `resume` are code only if something else reaches them.
5. Wherever two instructions overlap, or an instruction is also read or hinted as data, the conflict is reported.
6. No image crashes or hangs the command, and a megabyte takes seconds at most, also with 100,000 hints that overlap, unless its graph has tens of millions of edges.
7. A resolved jump lists every address that it can go to, also where a product or a sum wraps at 2³².
8. No slot beyond a table's checks, no byte between entries and no entry that's passed over makes anything code, unless a hint gives it to an unresolved jump.
9. Reordering accepted hints changes only the list of unused ones.
10. Every indirect jump, indirect call and load that's still reached has the table, targets, reason and data that it has without the `noreturn` lines.
11. Without a `noreturn` line, nothing is assumed not to return, and no report shows a trace of that hint.

## Other rules
- The machine is the one in MACHINE.md, with a read-only image and a return stack that programs can't touch.
- Code that two functions jump into is a function of its own, marked `shared`, so that no block is listed twice.
- Everything is proved over the paths in the graph. An unresolved jump or call is only assumed to be able to return.
- If any entry that a bound allows, and that isn't passed over, doesn't lead to an instruction in the image, the jump is unresolved. So is one through a table with entries for another chip's code, or with null entries that the code doesn't test for, unless address 0 has an instruction.
- A table is as long as its check says. The entry for an index that a `jeq` takes out of the middle is still followed, and so is code beyond a branch that can never be taken, with its tables. If an index's checks leave no number at all, its table is as long as the latest of them say, less any numbers at its ends that were ruled out one at a time. If that leaves no slot, the jump is unresolved.
- A jump whose own cases get back to it without its check is unresolved, and its cases are left out. Other jumps are judged without those cases. Of jumps that undo each other's checks, some are left unresolved so that the rest hold.
- Only a resolved jump's table, and a load whose address never varies, count as reading data. An instruction that's both read and hinted as data has a conflict for each. A load with a varying address makes no data and no conflict, even if it may touch code.
- A checked index may be multiplied by any positive constant. Only the entries are data, and not the rest of each record. Slots may not overlap. A product that goes more than once around 2³² is no bound.
- A byte or a half that's multiplied and then checked has a slot for each multiple that the check allows, even one that its width rules out. That also holds once it's been shifted right or added to, but not after `or` or `xor`. It holds where such products meet, unless one may be negative and has multiples that the other lacks.
- A known number that's multiplied and then checked has slots only at the multiples too. If two registers with constants are multiplied, the index is one that's 0, or else the left one, unless only the right one has been loaded or compared.
- A signed upper check is enough for the result of `ldb`, `ldh` or `shr` by 1 to 31, and gives the same table as an unsigned one. An index that may be negative, such as a byte less 97, needs a lower check too. Another path may bring a constant or a range that isn't negative, but two different constants that meet are unknown.
- Copying an index, scaling it by `shl` or `mul` with a constant, and adding a constant give the same table after the check's branch, between its `cmp` and its branch, or on a copy before the `cmp`. A check of any other number bounds nothing, as when the checked register has changed since the copy.
- A table has all the entries that its comparison allows, even if the index is a known constant, so long as they lie in the image. README.md says when such a constant is a pointer instead, and it's one where paths meet if it is on either. If the limit is a constant too, the left operand is taken to be the index. An edge that the index can't take adds no entries to those of one that it can. For any other use, a constant is still known after it's compared.
- The width of a load and a right shift aren't bounds by themselves, and nor is a test for equality. A mask is one only if its bits are adjacent. A left shift and then a right shift count as a mask.
- At most 32 × 2²⁰ table entries are read for each megabyte of the image, or part of one. A jump whose table has more than an eighth of those that are left is unresolved, as `too_costly`.
- The analysis starts again whenever it has followed a jump that turns out to be unproven. After 8 such attempts it stops asking which jump was at fault, and after 12 it leaves every indirect jump and call unresolved, as `too_costly` unless it was already ruled out. That limit is one for the whole image.
- Once 96 × 2²⁰ instructions and edges have been walked for each megabyte, any place where what's known of the registers changes forgets it all. An edge counts for more if it carries many scaled copies or checked entries, and past the limit such an edge forgets it all too. Jumps that this leaves unbounded are `too_costly`.
- An entry that comparisons with constants rule out on every path is data but not a target. Its case is `null` in JSON. That holds for at least one range, signed or unsigned, together with two single numbers, up to the limit in README.md. A comparison of a copy counts, even one that has been shifted or added to. A jump that passes over all of its entries is unresolved.
- An entry that's checked and then indexes a second table gives that table. If its range is a table of jumps, that comes before its own table.
- Ranges that meet with a gap between them are no bound, unless another path fills the gap or the index is checked again. Several gaps count as one, from the first to the last. Two lone numbers, of which checks have left at least one, are a table of two slots.
- A range that has been widened eight times at one place in the code becomes unknown there. A number that's ruled out inside a range stays so where paths meet if none of them can bring it, until that set has shrunk eight times at one place.
- A function may return if it can reach a `ret`, an unresolved jump, an address outside the image, or an instruction that the image's end cuts short, whatever its first bytes are. An invalid instruction stops the machine, as `halt` does, and its bytes aren't code.
- A call to an address outside the image is assumed to return, unless a `noreturn` line names it.
- A load from a fixed address across an end of the image makes data of the bytes that are inside.
- A call ends its block.
- An entry point outside the image is refused, as is an empty image, or one that would run past address 0xffffffff. An entry point that isn't an instruction is a dead end.
- The order of the entry points makes no difference.
- Given edges count toward the limits on steps and attempts. If a failed attempt followed the given targets of a site that ends up resolved, the analysis is run once more without them, on the steps and entries that are left. The first result stands if that leaves such a site unresolved, or reaches a limit.
- Say that jump B is unresolved only because a case of jump A skips its check, and B's given target skips A's. Then A counts as undone by its own cases, and B is judged without them. So A is unresolved, and B's hint is listed as "resolved without it", though removing it would swap the two back.
- A `noreturn` line is set aside only for a path to a `ret` that stays in the image and passes no unresolved jump or call, in the routine or in what it calls. A `ret` beyond a given target doesn't count.
- The assumption doesn't pass up to callers. A call that loses its `resume` to a `noreturn` line still counts as a way for its function to return, unless the code after it is found never to return without those lines.
- An `entry` hint replaces the default entry point, as `--entry` does.
- The limit on hinted table entries counts every `table` line in full, even one that's repeated or unused.
- A 0 in a `targets` line is a target, though a 0 in a table isn't. A site's count of given targets leaves out repeats, and includes dead ends.
- A file of hints may begin with a byte-order mark, and its comments may be in any encoding. Its words and names are case-sensitive.
