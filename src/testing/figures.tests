// For trying a screen with figures of every length.

// The least and the greatest number of each length, since it's the length that decides what fits.
pub fn figures_up_to(digits: Size) -> List<Int> {
  List.filled_by(digits, zeros => 10.pow(zeros)).flat_map(least => [least, 10 * least - 1])
}

// Whether this is the number in millions, rounded down to one decimal.
pub fn is_in_millions(shown: Str, number: Size) -> Bool {
  (whole, some(rest)) = shown.cut('.') else return false
  tenths = (whole + rest.trim_suffix("M")).to_int() else return false
  rest.size == 2 and rest.ends_with("M") and 0 <= number - tenths * 100_000 < 100_000
}
