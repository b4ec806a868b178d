import ./numbering { Numbered }
import ./score { Key, Note }

pub fn numbered(notes: [Note]) -> List<Numbered> {
  List.filled_by(notes.size, number => Numbered { number, note: notes[number] })
}

pub type Short = Int where 0 <= it <= 20_000

// The start, length and key of a note whose pulses are few enough to list.
pub type ShortNote = (Short, Short, Key)

pub fn notes_from(drawn: [ShortNote]) -> List<Note> {
  drawn.map(((start, length, key)) => Note { start, length, key })
}
