// What timings usually decide. The command leaves it all to them, and tests take each path in turn.

pub data Choices { method: Method = :timed, exact_test: ExactTest = :timed }

// A sweep takes windows of this many seeds. It's only possible if low bits help with a wish.
pub type Method = timed | scan | sweep(WindowSize)
pub type WindowSize = Int where it >= 1

// This is for wishes that aren't about the start.
pub type ExactTest = timed | probe | census
