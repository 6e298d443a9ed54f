// What the researcher chose to have tested, which holds for the whole run.
import unicode

pub type SizeLimit = Int where it >= 1, "has to be at least 1"

// A term's size is the number of compared genes under it, whether or not they're hers.
pub data Choices {
  skipped_codes: List<Text> = [],
  branch: Text? = none,
  min_size: SizeLimit? = none,
  max_size: SizeLimit? = none,
}

// Whether she chose to skip the lines that have this evidence code.
pub fn Choices.skips(self, code: Str) -> Bool {
  claim if @skipped_codes.is_empty() { not result }

  @skipped_codes.any(skipped => unicode.equals_no_case(skipped, code))
}

pub type Untested = other_branch | no_genes | too_small | too_large

// Gives the first reason that applies, or none for a term that's tested. It isn't told which genes
// are on her list, since choosing the tests by that would make the correction too kind.
pub fn Choices.why_untested(self, branch: Text?, size: Size) -> Untested? {
  spec is_in_branch = @branch is not some(chosen) or branch == chosen
  spec least_size = @min_size else 1
  claim (result is none)
    == (is_in_branch and size >= least_size and (@max_size is not some(most) or size <= most))
  claim (result is some(:other_branch)) == not is_in_branch
  claim (result is some(:no_genes)) == (is_in_branch and size == 0)
  claim (result is some(:too_small)) == (is_in_branch and 0 < size < least_size)

  if @branch is not none and branch != @branch { return :other_branch }
  if size == 0 { return :no_genes }
  if @min_size is some(least) and size < least { return :too_small }
  if @max_size is some(most) and size > most { return :too_large }

  none
}

test "a size limit includes its own size, and an empty term is never just too small" {
  choices = Choices { min_size: 2, max_size: 3 }
  expect List.filled_by(5, size => choices.why_untested(none, size))
    == [:no_genes, :too_small, none, none, :too_large]
}

test "a term that isn't in the very branch is in another, whatever its size" {
  choices = Choices { branch: "process", min_size: 2, max_size: 3 }
  branches: List<Text?> = [none, "Process", "function"]
  expect choices.why_untested(branches[each(0..3)], each(0..5)) == :other_branch
  expect choices.why_untested("process", 2) is none
}
