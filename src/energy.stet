// Where the vault's energy is, in joules.

pub data Energy {
  motion: F64,
  bend: F64,
  height: F64,       // This counts from the vaulter's height at the take-off.
  muscle_left: F64,  // The part of the stated muscle work that hasn't been done yet.
  lost: F64,         // The take-off, muscles that brake, and a pole that's let go while bent.
}

pub fn Energy.mechanical(self) -> F64 { @motion + @bend + @height }

// This would never change in an exact simulation.
pub fn Energy.total(self) -> F64 { @mechanical() + @muscle_left + @lost }

// An exact half goes to the even number. An Int has no -0.
pub fn whole_joules(joules: F64) -> Int {
  joules.round_half_even().to_int() else panic("the energy budget limits it")
}

// The five energy bars.
pub table Store | label: Str {
  motion        | "Speed"
  bend          | "Bend"
  height        | "Height"
  muscle        | "Muscle"
  lost          | "Lost"
}

pub fn Store.amount(self, energy: Energy) -> F64 {
  match self {
    :motion => energy.motion
    :bend => energy.bend
    :height => energy.height
    :muscle => energy.muscle_left
    :lost => energy.lost
  }
}

// `supply` is the run-up's energy plus the stated muscle work.
pub data Budget { supply: F64, tolerance: F64 }

// The simulation's steps may get the total wrong by this share of the supply.
const tolerated_share = 0.001

pub fn Budget.new(supply: F64) -> Budget { Budget { supply, tolerance: supply * tolerated_share } }

pub fn Budget.drift(self, energy: Energy) -> F64 { (energy.total() - @supply).abs() }

// The first test is the rule itself. The others catch errors that losses or unused muscle work
// would otherwise hide. A NaN fails them.
pub fn Budget.allows(self, energy: Energy) -> Bool {
  energy.mechanical() <= @supply + @tolerance
    and @drift(energy) <= @tolerance
    and energy.muscle_left >= -@tolerance
    and energy.lost >= -@tolerance
}
