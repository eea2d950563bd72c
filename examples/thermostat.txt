bytes      97 (64 code, 18 data, 15 unknown)
functions  3 (2 never returning)
blocks     12
indirect   2 (1 unresolved)
conflicts  1
dead ends  0

unresolved
  0x0000103d: its target is read from outside the image

conflicts
  0x00001056 starts inside the instruction at 0x00001054

map
  0x00001000-0x00001015  code     22
  0x00001016-0x00001025  data     16
  0x00001026-0x00001041  code     28
  0x00001042-0x0000104c  unknown  11
  0x0000104d-0x0000105a  code     14
  0x0000105b-0x0000105c  data     2
  0x0000105d-0x00001060  unknown  4

function 0x00001000 (entry, never returns)
  block 0x00001000
    0x00001000  a24b          call 0x0000104d
    -> call 0x0000104d
    -> resume 0x00001002
  block 0x00001002
    0x00001002  2800          in r0, 0
    0x00001004  520061        sub r0, 97
    0x00001007  590003        cmp r0, 3
    0x0000100a  8534          ja 0x00001040
    -> jump 0x00001040
    -> next 0x0000100c
  block 0x0000100c
    0x0000100c  560002        shl r0, 2
    0x0000100f  761016100000  ldw r1, [r0+0x1016]
    0x00001015  19            jmp r1
    table: 4 entries of 4 bytes
      0x00001016  0x00001026
      0x0000101a  0x00001030
      0x0000101e  0x00001037
      0x00001022  0x00001040
    -> case 0x00001026
    -> case 0x00001030
    -> case 0x00001037
    -> case 0x00001040
  block 0x00001026
    0x00001026  75085b100000  ldh r0, [0x0000105b]
    0x0000102c  3001          out r0, 1
    0x0000102e  a0d2          jmp 0x00001002
    -> jump 0x00001002
  block 0x00001030
    0x00001030  5000ff        mov r0, -1
    0x00001033  3001          out r0, 1
    0x00001035  a0cb          jmp 0x00001002
    -> jump 0x00001002
  block 0x00001037
    0x00001037  761800000020  ldw r1, [0x20000000]
    0x0000103d  21            call r1
    unresolved: its target is read from outside the image
    -> resume 0x0000103e
  block 0x0000103e
    0x0000103e  a0c2          jmp 0x00001002
    -> jump 0x00001002
  block 0x00001040
    0x00001040  a216          call 0x00001058
    -> call 0x00001058

function 0x0000104d (called, may return)
  block 0x0000104d
    0x0000104d  2802          in r0, 2
    0x0000104f  590000        cmp r0, 0
    0x00001052  8002          jeq 0x00001056
    -> jump 0x00001056
    -> next 0x00001054
  block 0x00001054
    0x00001054  500003        mov r0, 3
    0x00001057  03            ret
  block 0x00001056
    0x00001056  03            ret

function 0x00001058 (called, never returns)
  block 0x00001058
    0x00001058  3003          out r0, 3
    0x0000105a  02            halt
