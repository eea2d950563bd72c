#!/usr/bin/env python3
"""Runs the built program, $PROGRAM, on megabyte images with 100,000 hints or 4,000,000 entries.

Each shape builds an image, and returns its hints and some lines that its summary must have.
"""
import struct
import sys

sys.dont_write_bytecode = True
from harness import CALL, CALL_R1, JEQ, JMP_R1, NOP, RET, SECONDS_ALLOWED, Image, run
from large import firmware

HINTS = 100_000
ENTRIES = 4_000_000


def overlapping_hints(image):
    """Firmware with hints of each kind, of which each `data` covers most of the image."""
    functions = firmware(image)["functions"]
    size, count = len(image.bytes), HINTS // 5
    hints = []
    for n in range(count):
        hints += [f"data {n} {size - 2 * n}", f"name {n} at_{n}", f"targets 0 {n}"]
        hints += [f"table 0 {n} {ENTRIES // count}", f"entry {image.labels[n % 1000]}"]
    code = image.classes.count(b"c")
    return hints, [f"({code} code, {size - code} data, 0 unknown)", f"functions  {functions} "]


def chain_of_sites(image):
    """Each jump is only found through the hint for the one before."""
    image.emit((NOP * 9 + JMP_R1) * HINTS + RET)
    hints = [f"targets {10 * n + 9} {10 * n + 10}" for n in range(HINTS)]
    return hints, ["0 data, 0 unknown", f"indirect   {HINTS} ({HINTS} unresolved)"]


def one_site(image):
    """Every hint adds a callee to the same call."""
    image.emit(CALL_R1 + RET + (NOP * 9 + RET) * HINTS)
    hints = [f"targets 0 {10 * n + 2}" for n in reversed(range(HINTS))]
    return hints, [f"functions  {HINTS + 1} ", f"({HINTS} targets given)"]


def undoing_chain(image):
    """Each jump's hints undo the one before it, and give it a long table, in every attempt."""
    count = HINTS // 2
    length = ENTRIES // count
    for n in range(count):
        image.label(n)
        image.transfer(JEQ, n + 1)
        image.emit(NOP * 8 + b"\x60\x01")  # mov r1, end
        image.address("end")
        image.label((n, "site"))
        image.emit(JMP_R1)
    image.label(count)
    image.label((count, "site"))
    image.emit(JMP_R1)
    image.label("end")
    for case in range(length):
        image.label((case, "case"))
        image.emit(RET)
    image.table("table", [(case, "case") for case in range(length)])
    hints = []
    for n in range(count):
        site = image.labels[n + 1, "site"]
        hints.append(f"targets {site} {image.labels[n, 'site']}")
        hints.append(f"table {site} {image.labels['table']} {length}")
    return hints, [f"({count + 1} unresolved)", f"on every path ({length + 1} targets given)"]


def dead_ends(image):
    """Every entry that's allowed is an edge that leaves the image."""
    sites = 16
    image.emit(CALL_R1 * sites + RET)
    for n in range(ENTRIES // sites):
        image.emit(struct.pack("<I", 0x80000000 + n * 7919))
    hints = [f"table {site} {sites + 1} {ENTRIES // sites}" for site in range(sites)]
    return hints, [f"dead ends  {ENTRIES}\n"]


def noreturn_chain(image):
    """Each routine calls the next, and then has a byte that's only code without the hints."""
    for n in range(HINTS):
        image.label(n)
        image.emit(NOP * 4)
        image.transfer(CALL, n + 1)
        image.emit(RET)
    image.label(HINTS)
    image.emit(JMP_R1)
    hints = [f"noreturn {image.labels[n + 1]}" for n in range(HINTS)]
    return hints, [f"0 data, {HINTS} unknown", f"functions  {HINTS + 1} (0 never returning)"]


def wrong_noreturn_chain(image):
    """Each routine's hint is set aside by a jump that's only found once the next one's has been."""
    for n in range(HINTS):
        image.label(n)
        image.transfer(CALL, n + 1)
        image.emit(b"\x60\x01")  # mov r1, end
        image.address(HINTS)
        image.emit(JMP_R1)
    image.label(HINTS)
    image.emit(RET)
    hints = [f"noreturn {image.labels[n + 1]}" for n in range(HINTS)]
    return hints, ["0 data, 0 unknown", f"indirect   {HINTS} (0 unresolved)"]


def check(shape, formats=("text", "json", "dot")):
    image = Image()
    hints, expected = shape(image)
    encoded = image.finish()
    for output_format in formats:
        report = run(shape.__name__, encoded, output_format, 2 * SECONDS_ALLOWED, hints)
        if output_format == "text":
            head = report[:1000].decode()
            assert all(part in head for part in expected), f"expected {expected} in:\n{head}"


check(overlapping_hints)
check(chain_of_sites)
check(one_site)
check(noreturn_chain)
check(wrong_noreturn_chain, ["text"])
check(undoing_chain, ["text"])
check(dead_ends, ["text"])
