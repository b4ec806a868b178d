// Simulates a pair of musical spark coils, which play notes as trains of short pulses.

pub module

import ./engine/rig
import ./engine/score

pub type Note = score.Note
pub type Micros = score.Micros
pub type Key = score.Key
pub type Velocity = score.Velocity
pub type Part = score.Part

pub type Limits = rig.Limits
pub type Width = rig.Width
pub type Gap = rig.Gap
pub type Span = rig.Span
pub type Rig = rig.Rig
pub type Side = rig.Side
pub type Supply = rig.Supply
