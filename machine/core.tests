// Runs one instruction, with a in r1 and b in r2. Each address holds itself plus 1000, and the
// next input is 77.
fn after(instruction: Instruction, a: u16, b: u16) -> (Core, Effect) {
  var core = Core { registers: [0, a, b, 0, 0, 0, 0, 0] }
  effect = core.step([instruction], address => address +% 1000, _ => 77)
  (core, effect)
}

fn first_register(instruction: Instruction, a: u16, b: u16) -> u16 {
  after(instruction, a, b).0.get(:r1)
}

test first_register {
  :set(:r1, 9), 1, 2               => 9
  :move(:r1, :r2), 1, 2            => 2
  :move(:r1, :pc), 5, 2            => 1
  :add(:r1, :r2), 65_535, 3        => 2
  :add_number(:r1, 65_535), 7, 0   => 6
  :subtract(:r1, :r2), 1, 2        => 65_535
  :multiply(:r1, :r2), 257, 256    => 256
  :bit_and(:r1, :r2), 12, 10       => 8
  :bit_or(:r1, :r2), 12, 10        => 14
  :bit_xor(:r1, :r2), 12, 10       => 6
  :shift_left(:r1, 15), 3, 0       => 0x8000
  :shift_right(:r1, 15), 0x8001, 0 => 1
  :load(:r1, :r2, 5), 0, 65_535    => 1004
  :input(:r1), 0, 0                => 77
  :call(:r1, 40), 9, 0             => 1
}

fn next_position(instruction: Instruction, a: u16, b: u16) -> u16 {
  after(instruction, a, b).0.get(:pc)
}

test next_position {
  :set(:r1, 9), 0, 0                     => 1
  :move(:pc, :r2), 0, 30                 => 30
  :jump(40), 0, 0                        => 40
  :call(:r1, 40), 0, 0                   => 40
  :jump_if_equal(:r1, :r2, 40), 3, 3     => 40
  :jump_if_equal(:r1, :r2, 40), 3, 4     => 1
  :jump_if_not_equal(:r1, :r2, 40), 3, 3 => 1
  :jump_if_not_equal(:r1, :r2, 40), 3, 4 => 40
  :jump_if_less(:r1, :r2, 40), 3, 0x8000 => 40
  :jump_if_less(:r1, :r2, 40), 3, 3      => 1
  :jump_if_less(:r1, :r2, 40), 4, 3      => 1
}

expect after(:store(:r1, :r2, 5), 9, 65_535).1 == :store(4, 9)
expect after(:output(:r1, 3), 9, 0).1 == :output(3, 9)
expect after(:input(:r1), 0, 0).0.inputs_read == 1

test "a core that halts, waits or traps stays as it is" {
  var core = Core.new()
  expect core.step([:halt], _ => 0, _ => none) == :halt
  expect core.step([:input(:r0)], _ => 0, _ => none) == :wait
  expect core.step([], _ => 0, _ => none) == :trap
  expect core == Core.new()
}

test "a flip changes one bit of one register" (core: Core, register: Register, bit: Bit) {
  var flipped = copy core
  flipped.flip(register, bit)
  for other in Register.all {
    expected = if other == register { 2.pow(bit) } else { 0 }
    expect (flipped.get(other) ^ core.get(other)) == expected
  }
}
