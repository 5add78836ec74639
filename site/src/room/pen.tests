// The claims about what's near a woodlouse all start from these.
test "a place is in the patch that lies under it, right up to that patch's corners" {
  for row in 0..40 {
    for column in 0..64 {
      middle = vec2(F32(column), F32(row)) * 2.5 + 1.25
      expect middle_of(patches.at(column, row)) == middle
      for at in [middle - 1.24, middle + 1.24] {
        expect (column_at(at), row_at(at), patch_at(at)) == (column, row, patches.at(column, row))
      }
    }
  }
}
