// A cast, along with what it was worked out from.

import ./measuring { Transect }
import ./survey_index { SurveyIndex }
import ./untangling { Adjustment }
import ./warning { Warning }

pub data Workings {
  index: SurveyIndex,

  // Every transect at full length, by number. The rates need these, since the kept ones don't say
  // which crossings were trimmed away.
  untrimmed: List<Transect>,

  // These are what `cast` returns.
  kept: List<Transect>,
  adjustments: List<Adjustment>,
  warnings: List<Warning>,
}

// The transect is one of the untrimmed ones, or the core of one.
pub spec fn Workings.is_source_of(self, kept: Transect) -> Bool {
  kept.number < @untrimmed.size
    and @untrimmed[kept.number].is_well_formed()
    and (identical(kept, @untrimmed[kept.number]) or kept.is_core_of(@untrimmed[kept.number]))
}
