// The four beats that are counted before the piece moves.
import ./metronome { Metronome }

pub type Number = Int where 1 <= it <= 4

// It has a metronome of its own, so that the piece's can wait partway through a beat.
pub data CountIn { number: Number, metronome: Metronome }

pub fn CountIn.new(beat: Duration) -> CountIn {
  CountIn { number: 4, metronome: Metronome.new(beat) }
}
