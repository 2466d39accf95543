// Shows that twelve decimals put any two grades in their exact order.
part of grades

spec fn is_order_of(grade: ExactGrade, order: Int) -> Bool {
  order * grade.bottom <= grade.top * 1_000_000_000_000 < (order + 1) * grade.bottom
}

proof fn quotients_differ(one: ExactGrade, other: ExactGrade, ours: Int, theirs: Int) {
  require is_order_of(one, ours), is_order_of(other, theirs)
  require one.top * other.bottom < other.top * one.bottom
  claim ours < theirs

  // Grades that differ are at least 1 / both apart.
  both = one.bottom * other.bottom
  prove 0 < both <= 1_000_000_000_000
  prove ours * both <= one.top * other.bottom * 1_000_000_000_000
}

proof fn quotients_keep_order(one: ExactGrade, other: ExactGrade, ours: Int, theirs: Int) {
  require is_order_of(one, ours), is_order_of(other, theirs)
  require one.top * other.bottom <= other.top * one.bottom
  claim ours <= theirs

  both = one.bottom * other.bottom
  prove ours * both <= one.top * other.bottom * 1_000_000_000_000
}
