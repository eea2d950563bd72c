# Notes

## Open questions about the spec
- **What is the machine?** SPEC.md only calls it invented. MACHINE.md defines one, with a read-only image and a return stack that programs can't touch.
- **Who owns code that two functions jump into?** SPEC.md asks for a graph for each function. Here that code becomes a function of its own, marked `shared`, so that no block is listed twice.
- **Can an unresolved jump land anywhere?** If it could, one such jump would leave nothing provable. So everything is proved over the paths in the graph, and an unresolved jump or call is only assumed to be able to return.

## Rules that must always hold
1. Every byte of the image is exactly one of code, data and unknown.
2. Nothing that the machine can run is missing from the graph, unless it lies beyond a jump or call that is marked unresolved.
3. A jump has targets only if they're proven on every path to it. Otherwise it's marked unresolved, and nothing is called code because of it.
4. A function that can return is never said not to, and the bytes after a call that never returns are code only if something else reaches them.
5. Wherever two readings of a byte disagree, the conflict is reported.
6. No image crashes or hangs the command, and a megabyte takes seconds at most.
