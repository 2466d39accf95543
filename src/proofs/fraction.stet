// Shows that a sum keeps its value when its parts are split to make room for a term.
part of fraction

proof fn splitting_adds(
  parts: Int,
  per_whole: Int,
  rest_top: Int,
  rest_bottom: Int,
  top: Int,
  bottom: Int,
  ours: Int,
  theirs: Int,
) {
  require ours * bottom == per_whole * theirs
  claim ((parts * theirs + top * ours) * rest_bottom + rest_top * (per_whole * theirs))
      * (per_whole * rest_bottom * bottom)
    == ((parts * rest_bottom + rest_top * per_whole) * bottom + top * (per_whole * rest_bottom))
      * (per_whole * theirs * rest_bottom)
}
