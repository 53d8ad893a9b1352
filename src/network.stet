// A simulated network, which delays, reorders, drops and repeats messages as its seed decides.
import random

// Nothing would ever finish if every message were dropped.
pub type DropPercent = Int where 0 <= it <= 99
pub type RepeatPercent = Int where 0 <= it <= 100

pub data Conditions { seed: Int, drop: DropPercent, repeat: RepeatPercent }
pub data Traffic { sent: Int = 0, dropped: Int = 0, repeated: Int = 0 }

const max_delay_ms = 20
const max_repeat_delay_ms = 1000  // Long enough for a repeat to outlive its order and its sender.

pub type Network { conditions: Conditions, rng: random.Rng, pub readonly traffic: Traffic }

pub fn Network.new(conditions: Conditions) -> Network {
  Network { conditions, rng: random.new(conditions.seed), traffic: Traffic {} }
}

// Takes one message, and returns the delay of each copy that arrives.
pub fn Network.carry(edit self) -> List<Int> {
  @traffic.sent += 1
  if @rng.below(100) < @conditions.drop {
    @traffic.dropped += 1
    return []
  }

  var delays: List<Int> = [@rng.between(1, max_delay_ms)]
  if @rng.below(100) < @conditions.repeat {
    @traffic.repeated += 1
    delays.push(@rng.between(1, max_repeat_delay_ms))
  }

  delays
}
