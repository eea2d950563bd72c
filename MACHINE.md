# The Wren machine
Wren is an invented 32-bit, little-endian processor whose instructions take one to six bytes.

- It has eight registers, `r0` to `r7`. Arithmetic and addresses wrap at 2³².
- The image is read-only memory, and a store into it has no effect. Every other address is RAM, a device or someone else's code.
- `call` and `ret` use a stack of their own, so a `ret` always resumes after the latest call. `push` and `pop` use another.
- There is no calling convention: a call may change every register, and the flags.
- Only `cmp` sets the flags.
- `halt` stops the machine for good, and so does any encoding that isn't listed here, such as `00` and `ff`.

## Instructions
`r` is a register's number. `ab` is one byte with a register in each half. Bytes are in hex.

| Bytes | Instruction | Meaning |
|-|-|-|
| `01` | `nop` | |
| `02` | `halt` | |
| `03` | `ret` | |
| `08+r` | `push r` | |
| `10+r` | `pop r` | |
| `18+r` | `jmp r` | Jump to the address in r |
| `20+r` | `call r` | Call the address in r |
| `28+r port` | `in r, port` | Read 32 bits from a device |
| `30+r port` | `out r, port` | Write to a device |
| `40+op ab` | `op a, b` | a = a op b |
| `50+op r imm8` | `op r, n` | r = r op n, where n is signed |
| `60+op r imm32` | `op r, n` | r = r op n |
| `70+w ab imm8` | `ld a, [b+n]` | Load, and extend with zeros. n is signed |
| `74+w ab imm32` | `ld a, [b+n]` | |
| `78+w ab imm8` | `st a, [b+n]` | Store. n is signed |
| `7c+w ab imm32` | `st a, [b+n]` | |
| `80+cc rel8` | `jcc target` | Jump if the condition holds |
| `90+cc rel32` | `jcc target` | |
| `a0 rel8` | `jmp target` | |
| `a1 rel32` | `jmp target` | |
| `a2 rel8` | `call target` | |
| `a3 rel32` | `call target` | |

- `op` counts from 0: `mov add sub and or xor shl shr mul cmp`. A shift uses the low five bits of its count, and `shr` shifts in zeros. `cmp` changes no register.
- `w` is 0 for a byte (`ldb`, `stb`), 1 for two (`ldh`, `sth`) and 2 for four (`ldw`, `stw`). In a load or a store, a `b` of 8 means no register, as in `ldw a, [n]`.
- `cc` counts from 0: `jeq jne`, the unsigned `jb jae jbe ja`, and the signed `jlt jge jle jgt`. They compare the operands of the latest `cmp`, left with right.
- A `rel` is signed, and is added to the address of the next instruction.
