// One channel's settings, and the loads on its terminals.
import ./component { Component }
import ./errors { Code }
import ./load { Load }
import ./setting { Level, Setting, Span }
import ./stress { Stress }

pub const channel_count = 3

// CH1 is 0.
pub type ChannelId = Int where 0 <= it < channel_count

pub fn channel_name(id: ChannelId) -> Text { "CH{id + 1}" }

// Protection can be set a tenth higher than the highest setting, and starts there.
pub table Quantity | max_setting: F64 | max_protection: F64 | trip_label: Str | trip_code: Code {
  voltage          | 30.0             | 33.0                | "OVP"           | :overvoltage
  current          | 3.0              | 3.3                 | "OCP"           | :overcurrent
}

pub data Control { setting: Setting, protection: Level }

// A control as it's saved, with no ramp.
pub data Preset { level: Level, protection: Level }

pub fn Control.preset(self) -> Preset {
  Preset { level: @setting.level(), protection: @protection }
}

pub fn Preset.control(self) -> Control {
  Control { setting: Setting.steady(@level), protection: @protection }
}

pub data Channel {
  voltage: Control = Control {
    setting: Setting.steady(0.0),
    protection: Quantity.voltage.max_protection,
  },
  current: Control = Control {
    setting: Setting.steady(1.0),
    protection: Quantity.current.max_protection,
  },
  components: List<Component> = [],
}

pub fn Channel.control(self, quantity: Quantity) -> edit Control {
  match quantity {
    :voltage => @voltage
    :current => @current
  }
}

pub fn Channel.level(self, quantity: Quantity) -> Level { @control(quantity).setting.level() }

// Returns the loads that the output sees, now that some components may have burned.
pub fn Channel.circuit(self) -> List<Load> {
  @components.filter_map(component => component.circuit())
}

pub fn Channel.endure(edit self, span: Span, peaks: [Stress]) {
  claim @has_only_tallied(old self, span)

  for at, edit component in @components { component.endure(span, peaks[at]) }
}

// What `endure` does. Its loads have tallied the span, but its ramps haven't moved, as they would
// have for `follows` or `has_endured`.
pub spec fn Channel.has_only_tallied(self, was: Channel, span: Duration) -> Bool {
  @has_same_controls(was)
    and @components.size == was.components.size
    and every at in 0..@components.size {
      @components[at].has_only_tallied(was.components[at], span)
    }
}

pub fn Channel.clear_peaks(edit self) {
  claim @has_same_controls(old self) and @components.size == (old self).components.size
  claim every at in 0..@components.size {
    identical(@components[at], (old self).components[at].without_peaks())
  }

  for edit component in @components { component.clear_peaks() }
}

// Only this much time has happened to it. Its ramps have moved on, and its loads may have charged
// or burned.
pub spec fn Channel.follows(self, was: Channel, span: Duration) -> Bool {
  @controls_follow(was, span) and components_follow(@components, was.components, span)
}

pub spec fn Channel.has_same_controls(self, was: Channel) -> Bool {
  identical(@voltage, was.voltage) and identical(@current, was.current)
}

pub spec fn Channel.controls_follow(self, was: Channel, span: Duration) -> Bool {
  @voltage.setting.follows(was.voltage.setting, span)
    and @current.setting.follows(was.current.setting, span)
    and identical(@voltage.protection, was.voltage.protection)
    and identical(@current.protection, was.current.protection)
}

pub spec fn components_follow(now: [Component], was: [Component], span: Duration) -> Bool {
  opaque

  now.size == was.size and every at in 0..now.size { now[at].follows(was[at], span) }
}

// Its loads are the same but for their charge.
pub spec fn Channel.has_same_parts(self, was: Channel) -> Bool {
  @components.size == was.components.size
    and every at in 0..@components.size { @components[at].is_same_but_charge(was.components[at]) }
}

pub spec fn Channel.is_judgment_of(self, was: Channel, volts: F64, time: Duration) -> Bool {
  @has_same_controls(was)
    and @components.size == was.components.size
    and every at in 0..@components.size {
      @components[at].is_judgment_of(was.components[at], volts, time)
        and @components[at].follows(was.components[at], 0s)
        and @components[at].is_judged(volts)
    }
}

// It `follows`, but none of its loads has burned in this span, and their counts have run for all of
// it.
pub spec fn Channel.has_endured(self, was: Channel, span: Duration) -> Bool {
  @controls_follow(was, span)
    and @components.size == was.components.size
    and every at in 0..@components.size { @components[at].has_endured(was.components[at], span) }
}

pub spec fn Channel.has_only_changed_setting(self, was: Channel, quantity: Quantity) -> Bool {
  other: Quantity = if quantity is :voltage { :current } else { :voltage }
  identical(@components, was.components)
    and identical(@control(other), was.control(other))
    and identical(@control(quantity).protection, was.control(quantity).protection)
}

// Rounding mustn't trip an output that sits exactly at its protection level.
pub const trip_margin = 1e-6

// Returns the highest reading that doesn't trip.
pub fn Channel.threshold(self, quantity: Quantity, margin: F64 = trip_margin) -> F64 {
  @control(quantity).protection + margin
}

// Returns the protection that these readings trip, if any.
pub fn Channel.fault(self, volts: F64, amps: F64, margin: F64 = trip_margin) -> Quantity? {
  if volts > @threshold(:voltage, margin) { return :voltage }
  if amps.abs() > @threshold(:current, margin) { return :current }
  none
}
