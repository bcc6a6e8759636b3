// This reads a block of clearing times that was copied from a spreadsheet.
import extra/data_table/cells { Cell }
import extra/data_table/clipboard_text
import ./junction { Junction }
import ./typing { clearing_time }

pub type Refusal = too_large | not_a_time(Text)

// Returns the junction with a block pasted into its matrix. Whatever falls on the diagonal is
// ignored, since people often mark that with an X or a dash.
pub fn with_pasted(take junction: Junction, corner: Cell, text: Str) -> Junction {
  listed = junction.listed()
  for down, row in clipboard_text.read(text) {
    for across, entry in row {
      ending = listed.get(corner.line + down) else fail Refusal.too_large
      starting = listed.get(corner.column + across) else fail Refusal.too_large
      if ending.id == starting.id { continue }
      time = clearing_time(entry) catch refused { fail Refusal.not_a_time(refused.entry) }
      junction.set_clearing(ending.id, starting.id, time)
    }
  }

  junction
}
