// One channel's settings, and the loads on its terminals.
import ./component { Component }
import ./errors { Code }
import ./load { Load }
import ./setting { Level, Setting }

pub const channel_count = 3

// CH1 is 0.
pub type ChannelId = Int where 0 <= it < channel_count

pub fn channel_name(id: ChannelId) -> Text { "CH{id + 1}" }

// The rating is the most that can be set. Protection can be set a tenth higher, and starts there.
pub table Quantity | rating: F64 | max_protection: F64 | trip_label: Str | trip_code: Code {
  voltage          | 30.0        | 33.0                | "OVP"           | :overvoltage
  current          | 3.0         | 3.3                 | "OCP"           | :overcurrent
}

pub data Control { setting: Setting, protection: Level }

pub data Channel {
  voltage: Control = Control {
    setting: Setting.steady(0.0),
    protection: Quantity.voltage.max_protection,
  },
  current: Control = Control {
    setting: Setting.steady(1.0),
    protection: Quantity.current.max_protection,
  },
  loads: List<Component> = [],
}

pub fn Channel.control(self, quantity: Quantity) -> edit Control {
  match quantity {
    :voltage => @voltage
    :current => @current
  }
}

pub fn Channel.level(self, quantity: Quantity) -> Level { @control(quantity).setting.level() }

pub fn Channel.circuit(self) -> List<Load> { @loads.filter_map(wired => wired.circuit()) }

// Only this much time has happened to it. Its ramps have moved on, and its loads may have charged.
pub spec fn Channel.follows(self, was: Channel, span: Duration) -> Bool {
  @voltage.setting.follows(was.voltage.setting, span)
    and @current.setting.follows(was.current.setting, span)
    and identical(@voltage.protection, was.voltage.protection)
    and identical(@current.protection, was.current.protection)
    and @has_same_parts(was)
}

// Its loads are the same but for their charge.
pub spec fn Channel.has_same_parts(self, was: Channel) -> Bool {
  @loads.size == was.loads.size
    and every at in 0..@loads.size { @loads[at].is_same_but_charge(was.loads[at]) }
}

pub spec fn Channel.has_only_changed_setting(self, was: Channel, quantity: Quantity) -> Bool {
  other: Quantity = if quantity is :voltage { :current } else { :voltage }
  identical(@loads, was.loads)
    and identical(@control(other), was.control(other))
    and identical(@control(quantity).protection, was.control(quantity).protection)
}

// Rounding mustn't trip an output that sits exactly at its protection level.
const trip_margin = 1e-6

// Returns the protection that these readings trip, if any.
pub fn Channel.fault(self, volts: F64, amps: F64) -> Quantity? {
  if volts > @voltage.protection + trip_margin { return :voltage }
  if amps.abs() > @current.protection + trip_margin { return :current }
  none
}
