// Helpers that the tests of the arithmetic share.
import ./rounding { Range, Sum, Term }

// Each figure is rounded to 100 ticks.
pub fn rounded(figures: [Int]) -> List<Range> {
  figures.map(figure => rounding.to_nearest(figure * 100, 100))
}

pub fn sum_of(total: Size, parts: [Size]) -> Sum {
  Sum { total, parts: parts.map(cell => Term { cell }) }
}
