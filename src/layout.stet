// Shares out the rows below the status line. The key help always has the last one. The poster has
// first call on the rest, and then come the timeline and the help for the length.
import ./poster { Poster }
import ./timeline

// The blank columns on each side of the screen. The widths here don't include them.
pub const margin = 1

// The key help at its longest, with the keys that change the length, takes a row this wide. With
// the margins, that's a window of 60 columns.
const min_columns_for_help = 58

// With fewer rows than this, the timeline would crowd out the large digits.
const min_rows_for_timeline = 13

// Where the help for +, = and - goes.
pub type LengthHelp = beside_other_keys | own_row | left_out

pub data Layout { has_timeline: Bool, length_help: LengthHelp }

// `rows` are those above the key help, and `is_whole` says whether the poster fits in them.
pub fn of(poster: Poster, is_whole: Bool, columns: Size, rows: Size) -> Layout {
  has_timeline =
    is_whole and rows >= min_rows_for_timeline and poster.fits(columns, rows - timeline.height)
  poster_rows = if has_timeline { rows - timeline.height } else { rows }
  length_help: LengthHelp = if columns >= min_columns_for_help {
    :beside_other_keys
  } else if is_whole and poster.has_spare_row(columns, poster_rows) {
    :own_row
  } else {
    :left_out
  }

  Layout { has_timeline, length_help }
}
