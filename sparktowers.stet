// Simulates a pair of musical spark coils, which play notes as trains of short pulses.
//
// A Player turns a list of Notes into audio. A Performance gives the same show a Spark at a time.
// A Piece gets its Notes from a MIDI file, and reports on them by the Bar.

pub module

import ./engine/charge
import ./engine/click
import ./engine/coil
import ./engine/performance
import ./engine/player
import ./engine/report
import ./engine/rig
import ./engine/score
import ./engine/spark
import ./midi/piece
import ./midi/refusal
import ./midi/sequence

// The score.
pub type Note = score.Note
pub type Micros = score.Micros
pub type Key = score.Key
pub type Velocity = score.Velocity
pub type Part = score.Part

// MIDI files.
pub type Piece = piece.Piece
pub type Line = piece.Line
pub type Role = piece.Role
pub type Track = sequence.Track
pub type Channel = sequence.Channel
pub type Refusal = refusal.Refusal
pub type Flaw = refusal.Flaw
pub type Bar = report.Bar
pub type PartReport = report.PartReport

// The hardware.
pub type Rig = rig.Rig
pub type Side = rig.Side
pub type Limits = rig.Limits
pub type Supply = rig.Supply
pub type Width = rig.Width
pub type Gap = rig.Gap
pub type Span = rig.Span
pub type Meters = rig.Meters

// Audio.
pub type Player = player.Player
pub type Block = player.Block
pub type SampleRate = click.SampleRate

// Sparks.
pub type Performance = performance.Performance
pub type Spark = spark.Spark
pub type Strength = charge.Strength
pub type Tally = spark.Tally
pub type Counts = spark.Counts

// For a caller's own claims about `Performance.history` and `Performance.altered_before`.
pub type Burst = coil.Burst
pub type Time = score.Time
