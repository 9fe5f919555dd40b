// Grades ranked search results against relevance judgments. Where items are unjudged, a score is a
// pair of bounds.
//
// Put grades in a `Judgments` and each version's results in a `Results`. Then call `evaluate` to
// score one version, or `compare` to learn whether a candidate is better than a baseline.

pub module

// Every index, sum and `where` has to be proved. The one call of `panic` is in `discount`.
must only panic explicitly

// The code that runs.
part parts/judgments, parts/results, parts/points, parts/bounds, parts/metrics, parts/gaps
part parts/evaluation, parts/comparison, parts/change
part parts/highlights, parts/suggestions, parts/sign_suggestions

// What the claims' words mean. Many mirror the code in order to check it, so keep them apart from
// it. None of this is compiled.
part parts/definitions/inputs, parts/definitions/scores, parts/definitions/gaps
part parts/definitions/comparisons, parts/definitions/changes, parts/definitions/highlights
part parts/definitions/for_lemmas

// Rules about several calls. Each law makes the real calls, and is only there to be proved. Its
// comment gives the number that its rule has in NOTES.md.
part parts/laws/scores, parts/laws/verdicts, parts/laws/changes, parts/laws/signs
part parts/laws/suggestions, parts/laws/renaming

// The steps of the proofs. A file of laws rests on the lemmas of the same name, and on those about
// means and gaps. A lemma mostly comes above those that it uses.
part parts/lemmas/scores, parts/lemmas/verdicts, parts/lemmas/changes, parts/lemmas/signs
part parts/lemmas/suggestions, parts/lemmas/renaming, parts/lemmas/means, parts/lemmas/gaps

// Input that's refused, because any score that came from it would be a guess.
pub type Problem =
  | grade_off_scale(query: Text, item: Text, grade: Int)
  | already_judged(query: Text, item: Text, grade: Int)
  | query_repeated(query: Text)
  | two_new_names(item: Text, first: Text, second: Text)
  | no_queries
  | not_in_baseline(query: Text)
  | not_in_candidate(query: Text)

Problem is Shown {
  fn text(self) -> Text {
    match self {
      :grade_off_scale(query, item, grade) =>
        "the grade {grade} of \"{item}\" for \"{query}\" is outside the scale"
      :already_judged(query, item, grade) =>
        "\"{item}\" already has the grade {grade} for \"{query}\""
      :query_repeated(query) => "the results for \"{query}\" were given twice"
      :two_new_names(item, first, second) =>
        "\"{item}\" can't be renamed to both \"{first}\" and \"{second}\""
      :no_queries => "there are no queries to score"
      :not_in_baseline(query) => "only the candidate has results for \"{query}\""
      :not_in_candidate(query) => "only the baseline has results for \"{query}\""
    }
  }
}
