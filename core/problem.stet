// The reasons for which input is refused.

pub type Problem = bad_level(F64)

Problem is Shown {
  fn text(self) -> Text {
    match self {
      :bad_level(level) => "a confidence level must be between 0 and 1, as 0.95 is, not {level}"
    }
  }
}
