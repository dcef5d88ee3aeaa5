// What the package refuses, and why.

part of projective

// Only the ratios between the numbers matter, and zeros have none.
pub data AllZero {}

AllZero is Shown {
  fn text(self) -> Text { "the numbers can't all be 0" }
}
