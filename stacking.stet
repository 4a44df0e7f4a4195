// Places boxes in containers, with rules for support, crushing and which side is up, and gives an
// order for loading them.

pub module

import ./cargo

pub type Length = cargo.Length
pub type Weight = cargo.Weight
pub type Percent = cargo.Percent
pub type Orientation = cargo.Orientation
pub type Orientations = cargo.Orientations
pub type Box = cargo.Box
pub type Container = cargo.Container

pub const this_side_up: Orientations = cargo.this_side_up
pub const any_side_up: Orientations = cargo.any_side_up
