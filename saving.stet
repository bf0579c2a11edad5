// Lets a study be written and read as JSON. The form that it takes is in saved.stet.

part of pairwise

pub type SavedMisses = misses.Misses
pub type SavedPair = saved.SavedPair
pub type SavedStart = ledger.Start
pub type SavedStudy = saved.SavedStudy

// A study can be saved by itself, or as a field of the caller's own type. Read it with
// `json.decode_strict`, since `json.decode` would take a misspelled field for one that's left out.
pub Study is Json { is_saved = true }

pub Study is StandIn {
  fn stand_in(self) -> SavedStudy {
    claim never panics

    SavedStudy {
      options: @options,
      confidence: @ledger.confidence,
      margin: @ledger.margin,
      start: saved.start_of(@ledger),
      pairs: saved.pairs_of(@ledger),
    }
  }

  rejection =
    "must have two or more different options, a valid start, and each pair's counts, up to 2^53"

  fn from_stand_in(take form: SavedStudy) -> Study? {
    claim never panics
    claim (result is not none)
      == ((old form).options.size >= 2
        and are_distinct((old form).options)
        and (old form).is_complete())
    claim if result is some(study) { study.is_held_to((old form).confidence) }

    // The pairs are checked first, since comparing the names takes a step for every pair.
    ledger = try saved.ledger_of(form)
    if problem_with(form.options) is not none { return none }
    Study { ledger, options: form.options }
  }
}
