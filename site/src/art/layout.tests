import ../rules/scene { jury_size }

test "each juror has a place of his own, in the picture and clear of the clock" {
  layout = each(Layout.all)
  seats = List.filled_by(jury_size, juror => layout.seat(juror))
  for (x, y) in seats {
    expect seats.count(other => other == (x, y)) == 1
    expect x + seat_width <= layout.width and y + tier_height <= layout.floor()
    expect x >= seat_width or y + tier_height < layout.floor()
  }
}
