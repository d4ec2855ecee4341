// What a hen is really like to live with, on one scale for all generations. It's shown only after
// the fair.

pub table Nature | sign: Str | label: Str {
  tyrant         | "−−"      | "Stole a lot"
  bully          | "−"       | "Stole"
  mild           | ""        | "Made little difference"
  gentle         | "+"       | "Soothed"
  saint          | "++"      | "Soothed a lot"
}

pub fn nature_of(sway: Int) -> Nature {
  if sway <= -80 { return :tyrant }
  if sway <= -25 { return :bully }
  if sway < 25 { return :mild }
  if sway < 80 { :gentle } else { :saint }
}
