// Spreads flows across a switch port's transmit lanes, by secretly keyed rendezvous hashing.

pub module

must not panic

import ./keys

pub type Key = keys.Key
pub type WrongKeySize = keys.WrongKeySize
