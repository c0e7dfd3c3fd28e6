// Lets numbers that are equal on paper tie, though they were worked out from different counts.

// Rounds to ten decimal places, which is about a million times the error of the arithmetic.
pub fn rounded(number: F64) -> F64 { (number * 1e10).round() / 1e10 }
