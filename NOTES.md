# Notes

## Open questions about the spec
- **What is the machine?** SPEC.md only calls it invented. MACHINE.md defines one, with a read-only image and a return stack that programs can't touch.
- **Who owns code that two functions jump into?** SPEC.md asks for a graph for each function. Here that code becomes a function of its own, marked `shared`, so that no block is listed twice.
- **Can an unresolved jump land anywhere?** If it could, one such jump would leave nothing provable. So everything is proved over the paths in the graph, and an unresolved jump or call is only assumed to be able to return.
- **What if a bound is looser than its table?** If any entry that the bound allows doesn't lead to an instruction in the image, the jump is unresolved, since following the rest would be a guess. That also leaves unresolved a table with entries for another chip's code, or with null entries that the code doesn't test for, unless address 0 has an instruction.
- **Should an entry that no index can pick be followed?** Here a table is as long as its check says. So the entry for an index that a `jeq` takes out of the middle is still followed, and if it's filler that leads to an instruction, that's called code. Code beyond a branch that can never be taken is followed too, with its tables. Leaving those out would hide cases that the source had.
- **Which kinds of table have to be recovered?** These have a check, but are unresolved: slots that aren't a power of two apart (five-byte `jmp`s, twelve-byte records), a loaded byte with only a signed upper check, an index that's copied and scaled before its check, and an entry that's itself checked against a range. Each would need more to be tracked for each register.
- **Is a jump proven if its own cases get back to it without its check?** No. It's unresolved and its cases are left out, so the report shows only checked paths to it. Other jumps are judged without those cases. Of jumps that undo each other's checks, some are left unresolved so that the rest hold.
- **Which loads count as reading data?** Only a resolved jump's table, and a load whose address never varies. A load with a varying address makes no data and no conflict, even if it may touch code.
- **What gives, if proving a jump would take minutes?** SPEC.md asks for seconds, so the jump is left unresolved, as `too_costly`. The limits are below. They also cut short a real graph with over 30 million cases to the megabyte. And the limit on attempts is for the whole image, so about 1 KB of crafted jumps can leave every indirect jump unresolved. Giving up only near those would need a way to take back part of an attempt.

## Rules that must always hold
1. Every byte of the image is exactly one of code, data and unknown.
2. Nothing that the machine can run is missing from the graph, unless it lies beyond a jump or call that is marked unresolved.
3. A jump has targets only if they're proven on every path to it. Otherwise it's marked unresolved, and nothing is called code because of it.
4. A function that can return is never said not to, and the bytes after a call that never returns are code only if something else reaches them.
5. Wherever two instructions overlap, or an instruction is also read as data, the conflict is reported.
6. No image crashes or hangs the command, and a megabyte takes seconds at most, unless its graph has tens of millions of edges.

## Other rules
- A table has all the entries that its comparison allows, even if the index is a known constant, so long as they lie in the image. If the limit is a constant too, the left operand is taken to be the index. An edge that the index can't take adds no entries to those of one that it can. For any other use, a constant is still known after it's compared.
- The width of a load and a right shift aren't bounds by themselves, and nor is a test for equality. A mask is one only if its bits are adjacent. A left shift and then a right shift count as a mask.
- At most 32 × 2²⁰ table entries are read for each megabyte of the image, or part of one. A jump whose table has more than an eighth of those that are left is unresolved, as `too_costly`.
- The analysis starts again whenever it has followed a jump that turns out to be unproven. After 8 such attempts it stops asking which jump was at fault, and after 12 it leaves every indirect jump and call unresolved, as `too_costly` unless it was already ruled out.
- Once 96 × 2²⁰ instructions and edges have been walked for each megabyte, any place where what's known of the registers changes forgets it all. Jumps that this leaves unbounded are `too_costly`.
- An entry that the code tests for equality, and passes over on every path, is data but not a target. Its case is `null` in JSON. A jump is unresolved if it passes over two different numbers, or all that it could hold.
- Ranges that meet with a gap between them are no bound, unless another path fills the gap or the index is checked again. Several gaps count as one, from the first to the last.
- A range that has been widened eight times at one place in the code becomes unknown there.
- A function may return if it can reach a `ret`, an unresolved jump, an address outside the image, or an instruction that the image's end cuts short. An invalid instruction stops the machine, as `halt` does, and its bytes aren't code.
- A call to an address outside the image is assumed to return.
- A load from a fixed address across an end of the image makes data of the bytes that are inside.
- A call ends its block.
- An entry point outside the image is refused, as is an empty image, or one that would run past address 0xffffffff. An entry point that isn't an instruction is a dead end.
- The order of the entry points makes no difference.
