// Step 5: a target goes back to center, if that's free.

part of growth

// What pushed a target off center may have moved away since. This gives a control in full view its
// centered target, or returns false if it has that already or there's no room.
fn Board.center(edit self, index: Size) -> Bool {
  require index < @plots.size

  claim @keeps_the_rest(old self, [index])
  claim if result { @is_ahead_of(old self) } else { identical(self, old self) }
  claim result or is_centered(@plots[index], @targets, index, @minimum)

  own = @plots[index]
  centered = fit.centered(own.face, geometry.everywhere, @minimum)
  if centered == @targets[index] or not own.is_in_full_view() { return false }
  proof free_is_allowed(self, index, centered)
  if @is_taken(index, centered) or not own.allows(centered) { return false }
  proof rules.comfort_rises(@targets[index], centered, @minimum)
  @targets[index] = centered
  true
}
