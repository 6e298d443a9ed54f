// Decides when the researcher is warned that her files or options may not be what she meant.
import ./analysis { Analysis }

pub type Warning =
  | names_may_not_match
  | files_may_be_swapped
  // Her annotations name this many terms that are obsolete or aren't in the vocabulary.
  | unknown_terms(count: Size)
  // She chose to skip these evidence codes, but no line has them.
  | missing_codes(List<Text>)

// In the order in which they're shown.
pub fn about(analysis: Analysis) -> List<Warning> {
  var warnings = List<Warning>()
  if are_most_unmatched(analysis) { warnings.push(:names_may_not_match) }
  if is_list_longer(analysis) { warnings.push(:files_may_be_swapped) }

  unknown = analysis.annotations.unknown_terms.size
  if unknown > 0 { warnings.push(:unknown_terms(unknown)) }

  missing = analysis.annotations.missing_codes(analysis.choices)
  if not missing.is_empty() { warnings.push(:missing_codes(missing)) }

  warnings
}

// Exactly half isn't most.
fn are_most_unmatched(analysis: Analysis) -> Bool {
  2 * analysis.fates.unmatched.size > analysis.experiment.measured.size
}

// Whether her list has more genes than were measured, counting those that aren't compared.
fn is_list_longer(analysis: Analysis) -> Bool {
  experiment = analysis.experiment
  experiment.listed_count() + experiment.unmeasured.size > experiment.measured.size
}
