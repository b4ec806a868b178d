// Simulates a pair of musical spark coils, which play notes as trains of short pulses.

pub module

import ./engine/charge
import ./engine/performance
import ./engine/rig
import ./engine/score
import ./engine/spark
import ./engine/coil

pub type Note = score.Note
pub type Micros = score.Micros
pub type Key = score.Key
pub type Velocity = score.Velocity
pub type Part = score.Part

pub type Limits = rig.Limits
pub type Width = rig.Width
pub type Gap = rig.Gap
pub type Span = rig.Span
pub type Rig = rig.Rig
pub type Side = rig.Side
pub type Supply = rig.Supply
pub type Meters = rig.Meters

pub type Performance = performance.Performance
pub type Spark = spark.Spark
pub type Strength = charge.Strength
pub type Tally = spark.Tally
pub type Counts = spark.Counts

// For a caller's own claims about `Performance.history`.
pub type Burst = coil.Burst
