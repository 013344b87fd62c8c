// How far each survey's shoreline may be from the true one, in metres.

const smallest_uncertainty = 0.01
const largest_uncertainty = 1000.0

// The second case holds the survey's position in the list.
pub type UncertaintyError = not_one_for_each_survey | uncertainty_out_of_range(Size)

UncertaintyError is Shown {
  fn text(self) -> Text {
    match self {
      :not_one_for_each_survey => "there must be one uncertainty for each survey"
      :uncertainty_out_of_range(survey) => {
        range = "from {smallest_uncertainty} to {largest_uncertainty} metres"
        "the uncertainty of survey {survey} must be {range}"
      }
    }
  }
}

pub fn check_uncertainties(uncertainties: [F64], survey_count: Size) {
  if uncertainties.size != survey_count { fail UncertaintyError.not_one_for_each_survey }
  if uncertainties.find_where(metres => not is_in_range(metres)) is some(survey) {
    fail UncertaintyError.uncertainty_out_of_range(survey)
  }
}

// This is false of NaN.
fn is_in_range(metres: F64) -> Bool { smallest_uncertainty <= metres <= largest_uncertainty }
