// A record of the last lap, like a player piano's roll. Each step has a column.
import ../rules/bathroom { Beat }
import ../rules/ghost { Step, lap }
import ../rules/song { Song }
import ./bangs { size_of }

// `pitches` has each tap's, and `knock` is the size of the loudest bang.
pub data Column { pitches: List<F64?> = [], knock: F64 = 0.0, has_yelp: Bool = false }

pub type Roll { pub readonly columns: List<Column> }
  claim @columns.size == lap

pub fn Roll.new() -> Roll { Roll { columns: List.filled(lap, Column {}) } }

pub fn Roll.mark(edit self, step: Step, songs: [Song?], beat: Beat) {
  @columns[step] = Column {
    pitches: songs.map(song => song?.pitch),
    knock: beat.bangs.map(bang => size_of(bang)).max() else 0.0,
    has_yelp: beat.yelp is not none,
  }
}
