// The reasons for which input is refused.

import ./melded { max_events }
import ./rate { max_exposure, min_exposure }

pub type Problem =
  | bad_level(F64)
  | negative_events(Int)
  | bad_trials(Int)
  | more_events_than_trials(Int, Int)
  | bad_exposure(F64)
  | no_strata
  | bad_weight(Int)
  | weight_underflows(Int)
  | cautious_strata_of_proportions
  | too_many_events(Int)
  | low_score_bound(F64)

Problem is Shown {
  fn text(self) -> Text {
    match self {
      :bad_level(level) => "a confidence level must be between 0 and 1, as 0.95 is, not {level}"
      :negative_events(events) => "a count of events can't be negative, as {events} is"
      :bad_trials(trials) => "there must be at least one trial, not {trials}"
      :more_events_than_trials(events, trials) => "{trials} trials can't have {events} events"
      :bad_exposure(exposure) =>
        "an exposure must be from {min_exposure} to {max_exposure}, not {exposure}"
      :no_strata => "at least one stratum must have a weight above 0"
      :bad_weight(at) => "the weight of the stratum at index {at} is negative or isn't finite"
      :weight_underflows(at) =>
        "the stratum at index {at} weighs too little for an F64 to count its events"
      :cautious_strata_of_proportions =>
        "several strata of proportions have no cautious interval, so if the outcome is rare, "
          + "give each stratum's trials as the exposure of a Rate"
      :too_many_events(events) =>
        "a cautious comparison of two samples takes up to {max_events} events a side, not {events}"
      :low_score_bound(level) =>
        "a score bound needs a level above 0.5, not {level}, so ask for cautious or a higher level"
    }
  }
}
