import ./helpers { basil_and_clove_traded, rotation, tidy_entry }
import ./influence { read_flock }

test "the advice counts the hens who can't be told apart" {
  entries = [tidy_entry(rotation[0]), tidy_entry(basil_and_clove_traded)]
  expect before_week(0, entries, read_flock(entries)).starts_with("10 hens have never been parted")
}

test "the top layer is only accused on evidence" {
  entries = rotation.map(order => tidy_entry(order))
  expect about_top_layer(0, entries, read_flock(entries))
    == "No hen lays more than Basil, but her companions seem to be paying for it."
  expect about_top_layer(0, entries[..1], read_flock(entries[..1])).contains("unclear")
}
