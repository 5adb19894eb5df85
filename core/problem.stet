// The reasons for which input is refused.

import ./rate { min_exposure }

pub type Problem =
  | bad_level(F64)
  | negative_events(Int)
  | bad_trials(Int)
  | more_events_than_trials(Int, Int)
  | bad_exposure(F64)

Problem is Shown {
  fn text(self) -> Text {
    match self {
      :bad_level(level) => "a confidence level must be between 0 and 1, as 0.95 is, not {level}"
      :negative_events(events) => "a count of events can't be negative, as {events} is"
      :bad_trials(trials) => "there must be at least one trial, not {trials}"
      :more_events_than_trials(events, trials) => "{trials} trials can't have {events} events"
      :bad_exposure(exposure) =>
        "an exposure must be finite and at least {min_exposure}, not {exposure}"
    }
  }
}
