// This reads a block of clearing times that was copied from a spreadsheet.
import extra/data_table/cells { Cell }
import extra/data_table/clipboard_text
import ./junction { Junction, differ_only_in_times }
import ./movement { Movement }
import ./typing { clearing_time }

const line_breaks = ascii_set("\r\n")

pub type Refusal = too_large | not_a_time(entry: Text, ending: Movement, starting: Movement)

// Returns the junction with a block pasted into its matrix. Whatever falls on the diagonal is
// ignored, since people often mark that with an X or a dash.
pub fn with_pasted(take junction: Junction, corner: Cell, text: Str) -> Junction {
  spec before = old junction
  spec block = cells_of(text)
  spec count = before.movements.size
  claim succeeds
    == every down, row in block { can_go_in(row, corner.line + down, corner.column, count) }
  claim if succeeds { differ_only_in_times(result, before) }
  claim if succeeds {
    is_pasted(result, before, before.listed(), corner, block, block.size, 0)
  }

  listed = junction.listed()
  for down, row in cells_of(text) {
    invariant every done in 0..down {
      can_go_in(block[done], corner.line + done, corner.column, count)
    }

    for across, entry in row {
      invariant is_pasted(junction, before, listed, corner, block, down, across)
      invariant can_go_in(row[..across], corner.line + down, corner.column, count)

      ending = listed.get(corner.line + down) else fail Refusal.too_large
      starting = listed.get(corner.column + across) else fail Refusal.too_large
      if ending.id == starting.id { continue }
      time = clearing_time(entry) catch refused {
        fail Refusal.not_a_time(refused.entry, ending, starting)
      }

      junction.set_clearing(ending.id, starting.id, time)
    }
  }

  junction
}

// Empty lines after a block are no part of it, since a row of blanks would have tabs. In a single
// column it wouldn't, so there each empty line is a blank cell.
fn cells_of(text: Str) -> List<List<Text>> {
  clipboard_text.read(if text.has('\t') { text.trim_end_chars(line_breaks) } else { text })
}

// Whether a row fits a matrix of `count` movements, and has a time or a blank off the diagonal.
spec fn can_go_in(row: [Text], line: Int, first_column: Int, count: Int) -> Bool {
  every across, entry in row {
    column = first_column + across
    line < count and column < count and (line == column or clearing_time(entry) succeeds)
  }
}

// Whether a block's first `rows`, and `cells` of the next, are in the matrix, and every other time
// is as it was. A line of the matrix is the green that ends, and a column the one that starts.
spec fn is_pasted(
  after: Junction,
  before: Junction,
  listed: [Movement],
  corner: Cell,
  block: [List<Text>],
  rows: Int,
  cells: Int,
) -> Bool {
  require rows <= block.size
    and (cells == 0 or 0 <= rows < block.size and cells <= block[rows].size)

  every line, ending in listed {
    every column, starting in listed {
      (down, across) = (line - corner.line, column - corner.column)
      time = after.clearing(ending.id, starting.id)
      if line != column
          and 0 <= down
          and 0 <= across
          and (down < rows and across < block[down].size or down == rows and across < cells) {
        clearing_time(block[down][across]) returns pasted and time == pasted
      } else {
        time == before.clearing(ending.id, starting.id)
      }
    }
  }
}
