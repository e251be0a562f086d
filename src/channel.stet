// One channel's settings, and the loads on its terminals.
import ./load { Load }

pub const channel_count = 3

// CH1 is 0.
pub type ChannelId = Int where 0 <= it < channel_count

pub fn channel_name(id: ChannelId) -> Text { "CH{id + 1}" }

// A channel's rating is the most that can be set.
pub table Quantity | rating: F64 {
  voltage          | 30.0
  current          | 3.0
}

// A setting, in volts or amps.
pub type Level = F64 where 0.0 <= it <= 33.0

pub data Control { setting: Level }

pub data Channel {
  voltage: Control = Control { setting: 0.0 },
  current: Control = Control { setting: 1.0 },
  loads: List<Load> = [],
}

pub fn Channel.control(self, quantity: Quantity) -> edit Control {
  match quantity {
    :voltage => @voltage
    :current => @current
  }
}
