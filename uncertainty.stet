// How far each survey's shoreline may be from the true one, in metres.

const smallest_uncertainty = 0.01
const largest_uncertainty = 1000.0

// The second case holds the survey's number in the list.
pub type UncertaintyError = not_one_for_each_survey | uncertainty_out_of_range(Size)

UncertaintyError is Shown {
  fn text(self) -> Text {
    match self {
      :not_one_for_each_survey => "there must be one uncertainty for each survey"
      :uncertainty_out_of_range(survey) => {
        range = "from {smallest_uncertainty} to {largest_uncertainty} metres"
        "the uncertainty of survey {survey} must be {range}"
      }
    }
  }
}

pub fn check_uncertainties(uncertainties: [F64], survey_count: Size) {
  claim succeeds == are_usable(uncertainties, survey_count)
  claim if fails problem { problem.is_true_of(uncertainties, survey_count) }

  if uncertainties.size != survey_count { fail UncertaintyError.not_one_for_each_survey }
  if uncertainties.find_where(metres => not is_in_range(metres)) is some(survey) {
    fail UncertaintyError.uncertainty_out_of_range(survey)
  }
}

// This is false of NaN.
fn is_in_range(metres: F64) -> Bool { smallest_uncertainty <= metres <= largest_uncertainty }

pub spec fn are_usable(uncertainties: [F64], survey_count: Int) -> Bool {
  uncertainties.size == survey_count and every metres in uncertainties { 0.01 <= metres <= 1000.0 }
}

internal spec fn UncertaintyError.is_true_of(
  self,
  uncertainties: [F64],
  survey_count: Int,
) -> Bool {
  match self {
    :not_one_for_each_survey => uncertainties.size != survey_count
    :uncertainty_out_of_range(survey) => survey < uncertainties.size == survey_count
      and not 0.01 <= uncertainties[survey] <= 1000.0
      and every earlier in 0..survey { 0.01 <= uncertainties[earlier] <= 1000.0 }
  }
}
