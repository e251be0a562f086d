// A load on the bench, with its rating.
import ./load { Load }
import ./rating { Rating }

pub type Component { pub readonly load: Load, pub readonly rating: Rating = Rating {} }

pub fn Component.new(load: Load) -> Component { Component { load } }

pub fn Component.rate(edit self, rating: Rating) { @rating = rating }

// Takes the step that `Load.after` describes.
pub fn Component.charge(edit self, volts: F64, seconds: F64) {
  claim @is_same_but_charge(old self)

  @load = @load.after(volts, seconds)
}

pub fn Component.set_stored(edit self, stored: F64) {
  claim @is_same_but_charge(old self)

  @load = @load.with_stored(stored)
}

pub spec fn Component.is_same_but_charge(self, was: Component) -> Bool {
  identical(@load.emptied(), was.load.emptied()) and identical(@rating, was.rating)
}
