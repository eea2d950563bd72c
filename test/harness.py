"""Builds large images for the scripts here, and times the built program, $PROGRAM, on them."""
import os
import struct
import subprocess
import sys
import time

MEGABYTES = int(sys.argv[1]) if len(sys.argv) > 1 else 1
SIZE = MEGABYTES << 20
SECONDS_ALLOWED = 20 * MEGABYTES  # Quadratic work would take far longer, even on a fast machine.

NOP, HALT, RET, JMP_R1, CALL_R1 = b"\x01", b"\x02", b"\x03", b"\x19", b"\x21"
IN_R0 = b"\x28\x00"
JEQ, JBE, JA, JGT, JMP, CALL = 0x90, 0x94, 0x95, 0x99, 0xA1, 0xA3


class Image:
    """Builds an image at address 0, and remembers what each byte really is."""

    def __init__(self):
        self.bytes, self.classes, self.labels, self.fixups = bytearray(), bytearray(), {}, []

    def emit(self, encoding, byte_class=b"c"):
        self.bytes += encoding
        self.classes += byte_class * len(encoding)

    def label(self, name):
        self.labels[name] = len(self.bytes)

    def address(self, name, byte_class=b"c", is_relative=False):
        self.fixups.append((len(self.bytes), name, is_relative))
        self.emit(bytes(4), byte_class)

    def transfer(self, opcode, name):
        self.emit(bytes([opcode]))
        self.address(name, is_relative=True)

    def check(self, count, default):
        # in r0, 0; cmp r0, count - 1; ja default
        self.emit(IN_R0 + b"\x69\x00" + struct.pack("<I", count - 1))
        self.transfer(JA, default)

    def dispatch(self, table, count, default):
        self.check(count, default)
        self.jump_through(table)

    def jump_through(self, table):
        # shl r0, 2; ldw r1, [r0+table]; jmp r1
        self.emit(b"\x56\x00\x02\x76\x10")
        self.address(table)
        self.emit(JMP_R1)

    def table(self, name, cases, byte_class=b"d"):
        self.label(name)
        for case in cases:
            self.address(case, byte_class)

    def forget(self, start):
        """Notes that nothing reaches the bytes from start on."""
        self.classes[start:] = b"u" * (len(self.classes) - start)

    def finish(self):
        for at, name, is_relative in self.fixups:
            origin = at + 4 if is_relative else 0
            struct.pack_into("<i", self.bytes, at, self.labels[name] - origin)
        return self.bytes


def run(name, image, output_format, seconds, hints=None):
    """Returns the report on an image. `hints` has the lines of a file of hints, if there is one."""
    command = [os.environ["PROGRAM"], "image", "--format", output_format]
    with open("image", "wb") as file:
        file.write(image)
    if hints is not None:
        with open("hints", "w") as file:
            file.write("\n".join(hints))
        command += ["--hints", "hints"]

    start = time.monotonic()
    report = subprocess.check_output(command, timeout=seconds)
    print(f"{name}, {output_format}: {time.monotonic() - start:.2f} s")
    return report
