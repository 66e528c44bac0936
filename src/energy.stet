// Where the vault's energy is, in joules.

pub data Energy {
  motion: F64,
  bend: F64,
  height: F64,       // This counts from the vaulter's height at the take-off.
  muscle_left: F64,  // The part of the stated muscle work that hasn't been done yet.
  lost: F64,         // The take-off, muscles that brake, and a pole that's let go while bent.
}

pub fn Energy.mechanical(self) -> F64 { @motion + @bend + @height }

// This would never change in an exact simulation.
pub fn Energy.total(self) -> F64 { @mechanical() + @muscle_left + @lost }
