test nature_of {
  -80 => :tyrant
  -79 => :bully
  -25 => :bully
  -24 => :mild
  24  => :mild
  25  => :gentle
  79  => :gentle
  80  => :saint
}
