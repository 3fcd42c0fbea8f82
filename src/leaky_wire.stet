// A wire that leaks evenly all along its length, as one through weeds does.
//
// These are the exact formulas for a lossy line, so a run never has to be cut into pieces. They're
// written with decaying exponentials in place of sinh, which would overflow on a long, weedy run.
import ./network { Level }

pub type LeakyWire {
  ohms: F64,  // from end to end
  leak_siemens: F64,  // of the whole length
  decay: F64,  // an endless wire's voltage would fall by e to this power over this one's length
  whole: F64,  // scaled_sinh of the whole length
}

// What the network around a wire does at its two ends.
pub data Ends { from: Level, to: Level, mutual_ohms: F64 }

pub fn LeakyWire.new(ohms: F64, leak_siemens: F64) -> LeakyWire {
  decay = (ohms * leak_siemens).sqrt()
  LeakyWire { ohms, leak_siemens, decay, whole: scaled_sinh(decay, 1.0) }
}

pub fn LeakyWire.with_leak_times(self, factor: F64) -> LeakyWire {
  LeakyWire(@ohms, @leak_siemens * factor)
}

// Returns sinh(decay * part) / decay, scaled down by e to the power of decay * part.
fn scaled_sinh(decay: F64, part: F64) -> F64 {
  if decay == 0.0 { part } else { -(-2.0 * decay * part).expm1() / (2.0 * decay) }
}

// From outside, the wire is one resistor between its ends, and one from each end to the ground.
pub fn LeakyWire.through_siemens(self) -> F64 { (-@decay).exp() / (@ohms * @whole) }

pub fn LeakyWire.end_siemens(self) -> F64 {
  if @decay == 0.0 { 0.0 } else { @leak_siemens * (@decay / 2.0).tanh() / @decay }
}

// The level at a spot on the wire. `along` is 0 at its `from` end, and 1 at its `to` end.
pub fn LeakyWire.level_at(self, along: F64, ends: Ends) -> Level {
  behind = scaled_sinh(@decay, along)
  ahead = scaled_sinh(@decay, 1.0 - along)
  from_share = (-@decay * along).exp() * ahead / @whole
  to_share = (-@decay * (1.0 - along)).exp() * behind / @whole

  ohms_if_ends_held = @ohms * behind * ahead / @whole
  ohms_of_ends = from_share * from_share * ends.from.ohms
    + 2.0 * from_share * to_share * ends.mutual_ohms
    + to_share * to_share * ends.to.ohms

  Level {
    volts: from_share * ends.from.volts + to_share * ends.to.volts,
    ohms: ohms_if_ends_held + ohms_of_ends,
  }
}

// No spot on the wire has fewer volts than this, or more ohms. It's quicker than looking.
pub fn LeakyWire.worst_case(self, ends: Ends) -> Level {
  Level {
    volts: min(ends.from.volts, ends.to.volts) / (@decay / 2.0).cosh(),
    ohms: max(ends.from.ohms, ends.to.ohms) + @ohms / 4.0,
  }
}
