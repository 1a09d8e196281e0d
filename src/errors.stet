// Why a coordinator refused a list of sums, or another call.

pub type SetupError =
  | repeated_sum(sum: Text)
  | repeated_source(sum: Text, source: Text)
  | floors_too_wide(sum: Text)

SetupError is Shown {
  fn text(self) -> Text {
    match self {
      :repeated_sum(sum) => "there are two sums called {sum}"
      :repeated_source(sum, source) => "the sum {sum} lists the source {source} twice"
      :floors_too_wide(sum) => "the sum {sum} allows less than its sources' floors total"
    }
  }
}

pub type CoordinatorError =
  | unknown_sum(Text)
  | unknown_source(Text)
  | not_assigned(source: Text)
  | floors_too_wide(sum: Text)

CoordinatorError is Shown {
  fn text(self) -> Text {
    match self {
      :unknown_sum(sum) => "there's no sum called {sum}"
      :unknown_source(source) => "no sum has a source called {source}"
      :not_assigned(source) => "{source} reported a band that this coordinator didn't give it"
      :floors_too_wide(sum) => "the floors in the sum {sum} would total more than its allowance"
    }
  }
}
