import ./numbering { Numbered }
import ./score { Note }

pub fn numbered(notes: [Note]) -> List<Numbered> {
  List.filled_by(notes.size, number => Numbered { number, note: notes[number] })
}
