// Programs that several tests run. This is an ordinary module, so that the scripts in test/ can
// import it too.

import lockstep { encode }

// Sends 7 to device 1 in its second cycle, and halts.
pub fn send_seven() -> List<u8> { encode([:set(:r1, 7), :output(:r1, 1), :halt]) }

// Sends twice each input to device 1.
pub fn doubler() -> List<u8> {
  encode([:input(:r1), :add(:r1, :r1), :output(:r1, 1), :jump(0)])
}

// Keeps the total of its inputs at address 100, and sends each new total to device 1.
pub fn running_total() -> List<u8> {
  encode([
    :input(:r1),
    :load(:r2, :r0, 100),
    :add(:r2, :r1),
    :store(:r2, :r0, 100),
    :load(:r3, :r0, 100),
    :output(:r3, 1),
    :jump(0),
  ])
}
