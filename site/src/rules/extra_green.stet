// A green can begin before its stage, and go on after it. These extra seconds are of two kinds,
// which never overlap: a crossing's head start, and the stretches that the switch adds.
import ./changeovers { previous }
import ./head_starts { head_start_in, is_head_start }
import ./junction { Junction }
import ./movement { MovementId }
import ./seconds { Seconds, tabulated }
import ./stretches { Stretches, are_stretches, stretches_of }
import ./timeline { Run }

// A stage may be held for a head start, but never for a stretch.
pub data ExtraGreen { head_starts: Seconds = Seconds(), stretches: Stretches = Stretches {} }

// Returns how long before the end of a changeover a green starts, counting both kinds.
pub fn ExtraGreen.early_start(self, position: Size, id: MovementId) -> Int {
  Int(@head_starts.at(position, id)) + @stretches.earlier.at(position, id)
}

// Returns how long a green goes on into a changeover. Only a stretch does that.
pub fn ExtraGreen.late_end(self, position: Size, id: MovementId) -> Int {
  @stretches.later.at(position, id)
}

// Returns the seconds that a green gains at both ends, if it's green for just this run of stages.
pub fn ExtraGreen.around(self, id: MovementId, run: Run, stage_count: Size) -> Int {
  require stage_count > 0

  @early_start(previous(run.first, stage_count), id) + @late_end(run.last, id)
}

pub fn extra_green_of(junction: Junction) -> ExtraGreen {
  require junction.stages.size > 0
  claim is_extra_green(result, junction)

  head_starts = tabulated(junction, (at, id) => head_start_in(junction, at, id))
  ExtraGreen { head_starts, stretches: stretches_of(junction, head_starts) }
}

// Whether each crossing has its head start, and the greens are then stretched as far as they can
// be.
pub spec fn is_extra_green(extra: ExtraGreen, junction: Junction) -> Bool {
  opaque

  are_stretches(extra.stretches, junction, extra.head_starts)
    and every at in 0..junction.stages.size {
      every id: MovementId {
        is_head_start(junction, at, id, extra.head_starts.at(at, id))
      }
    }
}
