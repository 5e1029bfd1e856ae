test "each instruction has the bytes that the README gives" {
  cases: List<(Instruction, [u8; 4])> = [
    (:halt, [0, 0, 0, 0]),
    (:set(:r1, 0x1234), [1, 0x10, 0x34, 0x12]),
    (:move(:pc, :r6), [2, 0x76, 0, 0]),
    (:add(:r1, :r2), [3, 0x12, 0, 0]),
    (:add_number(:r3, 0xffff), [4, 0x30, 0xff, 0xff]),
    (:subtract(:r4, :r5), [5, 0x45, 0, 0]),
    (:multiply(:r1, :r2), [6, 0x12, 0, 0]),
    (:bit_and(:r1, :r2), [7, 0x12, 0, 0]),
    (:bit_or(:r1, :r2), [8, 0x12, 0, 0]),
    (:bit_xor(:r1, :r2), [9, 0x12, 0, 0]),
    (:shift_left(:r1, 15), [10, 0x10, 15, 0]),
    (:shift_right(:r1, 3), [11, 0x10, 3, 0]),
    (:load(:r1, :r2, 256), [12, 0x12, 0, 1]),
    (:store(:r1, :r2, 3), [13, 0x12, 3, 0]),
    (:input(:r1), [14, 0x10, 0, 0]),
    (:output(:r1, 3), [15, 0x10, 3, 0]),
    (:jump(3), [16, 0, 3, 0]),
    (:call(:r6, 3), [17, 0x60, 3, 0]),
    (:jump_if_equal(:r1, :r2, 3), [18, 0x12, 3, 0]),
    (:jump_if_not_equal(:r1, :r2, 3), [19, 0x12, 3, 0]),
    (:jump_if_less(:r1, :r2, 3), [20, 0x12, 3, 0]),
  ]

  for (instruction, bytes) in cases {
    expect encode([instruction]) == bytes
    expect decode(bytes) == [instruction]
  }
}

test "a program reads back as it was written" (program: List<Instruction>) {
  expect decode(encode(program)) == program
}

test "bytes that aren't a program are refused" {
  expect decode([0, 0, 0]) fails :cut_off
  expect decode([0, 0, 0, 0, 21, 0, 0, 0]) fails :unknown_instruction(1)
  expect decode([2, 0x80, 0, 0]) fails :unknown_instruction(0)
  expect decode([2, 0x08, 0, 0]) fails :unknown_instruction(0)
  expect decode([10, 0, 16, 0]) fails :unknown_instruction(0)
  expect decode([11, 0, 0, 1]) fails :unknown_instruction(0)
}

test "a program may be as long as the program counter can reach" {
  expect decode(List.filled(4 * 65_536, u8(0))).size == 65_536
  expect decode(List.filled(4 * 65_537, u8(0))) fails :too_long
}
