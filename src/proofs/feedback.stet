// Why a trial agrees with a report.
part of feedback

// If a team tries the body that it sealed, each field of the answer is the same as in its report.
// `entries.seal` and `validate_and_assess` each claim that their counts are kept as the body has
// them.
pub proof fn trial_agrees_with_report(
  state: State,
  caller: SignedIn<Text>,
  id: Str,
  body: NewEntry,
  estimates: List<Counts>,
) {
  require state.is_valid(), has_own_name(state, id, caller.id)
  require state.contests.row(id) is some(contest)
    and state.entry(id, caller.id) is some(entry)
    and are_estimates_as_sent(body.estimates, contest.queries, entry.estimates)
    and are_estimates_as_sent(body.estimates, contest.queries, estimates)
  claim if report_for(state, caller, id) returns own
      and assess_estimates(state, id, estimates) returns tried {
    tried == own.assessment.value
  }

  if state.contests.row(id) is some(contest)
      and state.truth(id) is some(truth)
      and state.entry(id, caller.id) is some(entry) {
    entries.kept_just_one_way(body.estimates, contest.queries, entry.estimates, estimates)
    only_one_score(contest.scoring, contest.queries, truth, estimates)
  }
}
