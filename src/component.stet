// A load on the bench, with its rating and what it has been through.
import ./load { Load }
import ./rating { Rating }
import ./stress { Stress }

pub type Component {
  pub readonly load: Load,
  pub readonly rating: Rating = Rating {},
  pub readonly peaks: Stress = Stress {},
}

pub fn Component.new(load: Load) -> Component { Component { load } }

pub fn Component.rate(edit self, rating: Rating) { @rating = rating }

pub fn Component.amps_at(self, volts: F64) -> F64 { @load.amps_at(volts) }

pub fn Component.stress_at(self, volts: F64) -> Stress { Stress(volts, @amps_at(volts)) }

pub fn Component.take_peaks(edit self, stress: Stress) { @peaks.raise_to(stress) }

pub fn Component.clear_peaks(edit self) { @peaks = Stress {} }

// Takes the step that `Load.after` describes.
pub fn Component.charge(edit self, volts: F64, seconds: F64) {
  claim @is_same_but_charge(old self)

  @load = @load.after(volts, seconds)
}

pub fn Component.set_stored(edit self, stored: F64) {
  claim @is_same_but_charge(old self)

  @load = @load.with_stored(stored)
}

pub spec fn Component.is_same_but_charge(self, was: Component) -> Bool {
  identical(@load.emptied(), was.load.emptied()) and identical(@rating, was.rating)
}
