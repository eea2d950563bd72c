name 0x104d self_test
name 0x1058 panic
targets 0x103d 0x104d 0x1058  # The routines that the pointer in RAM may hold.
