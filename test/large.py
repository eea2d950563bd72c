#!/usr/bin/env python3
"""Runs the built program, $PROGRAM, on megabyte images whose right answers are known.

One is like real firmware. Each of the others has a shape that would make a careless analysis take
quadratic time, or run out of stack or memory. The first argument, if any, is another size in
megabytes.
"""
import json
import random
import struct
import sys

sys.dont_write_bytecode = True
from harness import CALL, CALL_R1, HALT, IN_R0, JA, JBE, JEQ, JGT, JMP, JMP_R1, NOP, RET
from harness import SECONDS_ALLOWED, SIZE, Image, run

ENTRIES_ALLOWED = 32 * SIZE  # NOTES.md gives this limit on reading tables.


def firmware(image):
    """Functions with branches, switches and calls, and junk after each call that never returns."""
    rng = random.Random(1)
    count = SIZE // 130
    for f in range(count):
        image.label(f)
        for child in (2 * f + 1, 2 * f + 2):
            if child < count:
                image.transfer(CALL, child)
        cases = [(f, case) for case in range(rng.randint(2, 8))]
        image.transfer(JEQ, (f, "end"))
        image.dispatch((f, "table"), len(cases), (f, "fail"))
        image.table((f, "table"), cases)
        for case in cases:
            image.label(case)
            for _ in range(rng.randint(1, 6)):
                registers = rng.randrange(8) * 16 + rng.randrange(8)
                image.emit(bytes([0x40 + rng.randrange(10), registers]))
            image.transfer(JMP, rng.choice([f, (f, "end"), (f, "end")]))
        image.label((f, "fail"))
        image.transfer(CALL, "panic")
        image.emit(rng.randbytes(rng.randrange(30)), b"u")
        image.label((f, "end"))
        image.emit(RET)
    image.label("panic")
    image.emit(HALT)
    return {"functions": count + 1, "never": 1, "unresolved": 0}


def checked_tables(image):
    """Signed checks of a byte that's scaled early, into records whose entries are checked too."""
    count = SIZE // 125
    for f in range(count):
        image.label(f)
        image.transfer(JEQ, f + 1)
        image.emit(b"\x70\x06\x00\x40\x20\x58\x02\x0c")  # ldb r0, [r6]; mov r2, r0; mul r2, 12
        image.emit(b"\x59\x00\x04")  # cmp r0, 4
        image.transfer(JGT, "end")
        image.emit(b"\x76\x12")  # ldw r1, [r2+table]
        image.address((f, "table"))
        for limit, condition in ((0, JEQ), (1, JEQ), (2 * SIZE, JA)):
            image.emit(b"\x69\x01" + struct.pack("<I", limit))  # cmp r1, limit
            image.transfer(condition, "end")
        image.emit(JMP_R1)
        image.label((f, "table"))
        for entry in (0, 1, 3 * SIZE, None, None):
            if entry is None:
                image.address((f, "case"), b"d")
            else:
                image.emit(struct.pack("<I", entry), b"d")
            image.emit(RET * 8, b"u")
        image.label((f, "case"))
        image.emit(RET)
    image.label(count)
    image.label("end")
    image.emit(RET)
    return {"functions": 1, "never": 0, "unresolved": 0}


def one_long_block(image):
    image.emit(NOP * (SIZE - 1) + RET)
    return {"functions": 1, "never": 0, "unresolved": 0}


def deep_calls(image):
    """Whether each function returns depends on the next, and only the last one says."""
    count = SIZE // 6
    for f in range(count):
        image.label(f)
        image.transfer(CALL, f + 1)
        image.emit(RET)
    image.label(count)
    image.emit(RET)
    return {"functions": count + 1, "never": 0, "unresolved": 0}


def chain_of_tables(image):
    """Each table is only found through the one before, and lands further into one long block."""
    count = SIZE // 50
    for link in range(count):
        image.label(link)
        image.dispatch((link, "table"), 2, "end")
        image.table((link, "table"), [link + 1, (link, "inside")])
    image.label(count)
    for link in range(count):
        image.label((link, "inside"))
        image.emit(NOP * 19)
    image.label("end")
    image.emit(HALT)
    return {"functions": 1, "never": 1, "unresolved": 0}


def shared_tail(image):
    """Many functions jump into the same long code."""
    count = SIZE // 20
    for f in range(count):
        image.transfer(CALL, f)
    image.emit(RET)
    for f in range(count):
        image.label(f)
        image.transfer(JMP, "tail")
    image.label("tail")
    image.emit(b"\x80\x00" * (5 * count) + RET)
    return {"functions": count + 2, "never": 0, "unresolved": 0}


def interpreter(image):
    """Every handler ends with its own jump through one table, which makes 262,144 edges."""
    handlers = range(512)
    for handler in handlers:
        image.label(handler)
        image.emit(b"\x51\x02\x01" * (SIZE // 512 // 3))
        image.dispatch("table", len(handlers), 0)
    image.table("table", handlers)
    return {"functions": 1, "never": 1, "unresolved": 0}


def unresolved_calls(image):
    """Every byte is a block, and an unresolved call."""
    image.emit(CALL_R1 * (SIZE - 1) + RET)
    return {"functions": 1, "never": 0, "unresolved": SIZE - 1}


def jumps_through_one_table(image, length_of):
    """Emits checked jumps, each of which is the default of the one before, and returns how many."""
    count = SIZE // 52
    for jump in range(count):
        image.label(jump)
        image.dispatch("table", length_of(jump), jump + 1)
    image.label(count)
    image.label("end")
    image.emit(RET)
    return count


def refused_table(image):
    """Many jumps share a long table, whose last entry is no address."""
    length = SIZE // 8
    count = jumps_through_one_table(image, lambda jump: length)
    image.table("table", ["end"] * (length - 1), b"u")
    image.emit(b"\xff" * 4, b"u")
    return {"functions": 1, "never": 0, "unresolved": count, "too_costly": 0}


def refused_tables(image):
    """The same, but no two checks allow the same entries, so each table has to be read."""
    length = SIZE // 10
    count = jumps_through_one_table(image, lambda jump: length + jump)
    image.table("table", ["end"] * (length - 1), b"u")
    image.emit(b"\xff" * 4 * count, b"u")
    tables_read = (ENTRIES_ALLOWED - 8 * length) // length
    return {"functions": 1, "never": 0, "unresolved": count, "too_costly": count - tables_read}


def repeated_case(image):
    """Many jumps share a long table that has one target, so each makes just one edge."""
    length = SIZE // 8
    count = jumps_through_one_table(image, lambda jump: length)
    image.table("table", ["end"] * length)
    given_up = count - (ENTRIES_ALLOWED // length - 7)
    return {"functions": 1, "never": 0, "unresolved": given_up, "too_costly": given_up}


def undone_table(image):
    """Many jumps share a long table, and one of its cases gets past all of their checks."""
    count, length = SIZE // 64, SIZE // 10
    for jump in range(count):
        image.label(jump)
        image.check(length, jump + 1)
        image.label((jump, "go"))
        image.jump_through("table")
    image.label(count)
    image.emit(RET)
    image.table("table", [(case, "case") for case in range(length)], b"u")
    start = len(image.bytes)
    for case in range(length):
        image.label((case, "case"))
        image.emit(NOP)
    for jump in range(count):
        image.transfer(JEQ, (jump, "go"))
    image.emit(RET)
    image.forget(start)

    # The first attempt reads as many entries as are allowed, which leaves none for the second.
    return {"functions": 1, "never": 0, "unresolved": count, "too_costly": count}


def dominoes(image, count=SIZE // 90):
    """Each jump is undone only once the one before is, as in src/explore.tests."""
    for jump in range(count):
        image.label(jump)
        image.transfer(JEQ, jump + 1)
        image.check(2, "end")
        image.label((jump, "go"))
        image.jump_through((jump, "table"))
    for name in (count, (count, "go"), "end"):
        image.label(name)
    image.emit(RET)
    start = len(image.bytes)
    for jump in range(count):
        image.table((jump, "table"), [(jump, "fill"), (jump, "gap"), "end", "end", "end"])
        image.label((jump, "gap"))
        image.check(2, "end")
        image.emit(b"\x51\x00\x03")  # add r0, 3
        image.transfer(JMP, (jump, "go"))
        image.label((jump, "fill"))
        image.check(5, "end")
        image.transfer(JMP, (jump + 1, "go"))
    image.forget(start)

    # Twelve attempts rule out as many jumps, and the next gives up on the rest.
    return {"functions": 1, "never": 0, "unresolved": count, "too_costly": count - 12}


def wrongly_blamed(image):
    """In each pair of jumps, the second's case gets past the checks of both."""
    count = SIZE // 70
    for pair in range(count):
        image.label(pair)
        image.check(1, (pair, "second"))
        image.label((pair, "first go"))
        image.jump_through((pair, "first table"))
        image.label((pair, "second"))
        image.check(2, pair + 1)
        image.label((pair, "second go"))
        image.jump_through((pair, "second table"))
        image.table((pair, "first table"), [0])
        start = len(image.bytes)
        image.table((pair, "second table"), [(pair, "case"), 0])
        image.label((pair, "case"))
        image.emit(IN_R0)
        image.transfer(JEQ, (pair, "first go"))
        image.transfer(JMP, (pair, "second go"))
        image.forget(start)
    image.label(count)
    image.emit(RET)
    return {"functions": 1, "never": 0, "unresolved": count}


def slow_widening(image):
    """The registers widen one at a time around a long loop, in each of many attempts."""
    image.transfer(JEQ, "loop")
    dominoes(image, 50)
    image.label("loop")
    for register in range(8):
        image.emit(bytes([0x53, register, 1]))  # and r, 1
    image.label("top")
    image.emit(b"\x80\x00" * (SIZE // 2 - 4000))
    for register in range(8):
        for limit in range(2, 11):
            image.transfer(JEQ, ("past", register, limit))
            image.emit(bytes([0x28 + register, 0, 0x59, register, limit]))  # in r, 0; cmp r, limit
            image.transfer(JBE, "top")
            image.emit(RET)
            image.label(("past", register, limit))
    image.emit(RET)
    return {"functions": 1, "never": 0, "unresolved": 50, "too_costly": 50}


def costly_branches(image, start, ruled_out):
    """A loop of branches on one comparison, in each of many attempts, whose registers widen."""
    image.transfer(JEQ, "loop")
    dominoes(image, 50)
    image.label("loop")
    for length in range(2, 10):
        image.transfer(JEQ, ("past", length))
        image.check(length, "end")
        start()
        image.transfer(JMP, "top")
        image.label(("past", length))
    image.emit(RET)
    image.label("top")
    image.emit(b"\x82\x00" * (SIZE // 2 - 4000) + RET)  # jb, to the next instruction

    # `ruled_out` is how many of the dominoes fall before the steps run out.
    return {"functions": 1, "never": 0, "unresolved": 50, "too_costly": 50 - ruled_out}


def many_links(image):
    """Each register is made from all the earlier ones, and each branch narrows them all."""

    def start():
        for register in range(1, 8):
            image.emit(bytes([0x40, 17 * register - 1, 0x58, register, 3]))  # mov r, r-1; mul r, 3
        image.emit(b"\x59\x00\x01")  # cmp r0, 1

    return costly_branches(image, start, ruled_out=1)


def many_holes(image):
    """Each register has the same entry, for which each branch rules out all that a sieve can."""

    def start():
        image.emit(b"\x56\x00\x02\x72\x00\x00")  # shl r0, 2; ldw r0, [r0]
        for number in range(7):
            image.emit(bytes([0x59, 0, 2 * number]))  # cmp r0, number
            image.transfer(JEQ, "end")
        for register in range(1, 8):
            image.emit(bytes([0x40, 16 * register, 0x51, register, 1]))  # mov r, r0; add r, 1
        image.emit(b"\x59\x00\x40")  # cmp r0, 64

    return costly_branches(image, start, ruled_out=0)


def many_exclusions(image):
    """Every register has the same index, for which one long chain rules out scattered numbers."""
    for register in range(1, 8):
        image.emit(bytes([0x40, 16 * register]))  # mov r, r0
    for number in [2] + [1000 + 7 * n for n in range(SIZE // 11 - 10)]:
        image.emit(b"\x69\x00" + struct.pack("<I", number))  # cmp r0, number
        image.transfer(JEQ, "end")
    image.emit(b"\x59\x00\x02")  # cmp r0, 2
    image.transfer(JA, "end")
    image.jump_through("table")
    image.table("table", ["end", "end"])
    image.address("spare", b"u")
    image.label("spare")
    image.emit(RET, b"u")
    image.label("end")
    image.emit(RET)
    return {"functions": 1, "never": 0, "unresolved": 0}


def check(shape, is_at_limit=False):
    """A shape that's at a limit takes seconds by design, so it gets longer, and just one run."""
    image = Image()
    expected = shape(image)
    name, encoded = shape.__name__, image.finish()

    # The functions are only counted, since parsing them takes Python far longer than the analysis.
    seconds = SECONDS_ALLOWED * (3 if is_at_limit else 1)
    head, functions = run(name, encoded, "json", seconds).split(b',\n"functions":')
    report = json.loads(head + b"}")
    classes = "".join(region["class"][0] * region["size"] for region in report["map"])
    assert classes == image.classes.decode(), "the map is wrong"
    assert report["conflicts"] == [] and report["dead_ends"] == []
    found = {
        "functions": functions.count(b'"origin":'),
        "never": functions.count(b'"may_return":false'),
        "unresolved": functions.count(b'"unresolved":'),
        "too_costly": functions.count(b'"too_costly"'),
    }
    expected = {"too_costly": 0} | expected
    assert found == expected, f"expected {expected}, but found {found}"
    if is_at_limit:
        return
    assert run(name, encoded, "text", seconds).count(b"\nfunction ") == expected["functions"]
    assert run(name, encoded, "dot", seconds).count(b"digraph ") == expected["functions"]


if __name__ == "__main__":
    check(firmware)
    check(checked_tables)
    check(one_long_block)
    check(deep_calls)
    check(chain_of_tables)
    check(shared_tail)
    check(interpreter)
    check(unresolved_calls)
    check(refused_table)
    check(refused_tables)
    check(dominoes)
    check(wrongly_blamed)
    check(many_exclusions)
    check(repeated_case, is_at_limit=True)
    check(undone_table, is_at_limit=True)
    check(slow_widening, is_at_limit=True)
    check(many_links, is_at_limit=True)
    check(many_holes, is_at_limit=True)
