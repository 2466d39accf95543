// Shows that a running sum of points stays the formula's, though their denominators differ.
part of calculation

// Adding a term to two forms of one number gives two forms of one number.
proof fn sums_agree(one: Ratio, other: Ratio, term: Ratio, sum: Ratio) {
  require one.bottom > 0, one.top * other.bottom == other.top * one.bottom
  require sum.top * (one.bottom * term.bottom)
    == (one.top * term.bottom + term.top * one.bottom) * sum.bottom
  claim sum.top * (other.bottom * term.bottom)
    == (other.top * term.bottom + term.top * other.bottom) * sum.bottom
}
