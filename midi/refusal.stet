// Why a MIDI file can't be played, in a composer's words.

pub type Refusal =
  | not_midi
  | cut_short
  | malformed(Flaw)
  | format_2
  | smpte_timing
  | zero_tempo
  | no_beats
  | beat_too_short
  | too_long
  | too_many_bars
  | no_such_line(track: Int, channel: Int)

pub type Flaw =
  | short_header
  | unknown_format
  | no_ticks
  | no_tracks
  | extra_tracks
  | unended_track
  | overrun_track
  | bad_event
  | short_event

Refusal is Shown {
  fn text(self) -> LogLine {
    match self {
      :not_midi => "this isn't a MIDI file"
      :cut_short => "the file is cut short, so try saving or copying it again"
      :malformed(flaw) => "the file is damaged: {flaw}"
      :format_2 => "the file holds separate patterns (format 2), so save it as format 0 or 1"
      :smpte_timing => "the file is timed in SMPTE frames, so save it in bars and beats"
      :zero_tempo => "the piece has a tempo of 0"
      :no_beats => "the piece has a time signature with no beats"
      :beat_too_short => "the piece has a time signature whose beat is shorter than a 64th note"
      :too_long => "the piece is over 24 hours long"
      :too_many_bars => "the piece has over 100,000 bars"
      :no_such_line(track, channel) => "track {track} has no notes on channel {channel}"
    }
  }
}

Flaw is Shown {
  fn text(self) -> LogLine {
    match self {
      :short_header => "its header is incomplete"
      :unknown_format => "it isn't in any of MIDI's three formats"
      :no_ticks => "it has no ticks in a quarter note"
      :no_tracks => "it has no tracks"
      :extra_tracks => "it has more tracks than its header allows"
      :unended_track => "a track breaks off before its end"
      :overrun_track => "a track goes on after its end"
      :bad_event => "a track has something in it that isn't a MIDI event"
      :short_event => "a tempo or a time signature is incomplete"
    }
  }
}
