// Numbers and lists, as the page writes them.

pub fn signed_tenths(tenths: Int) -> Text {
  sign = if tenths > 0 { "+" } else if tenths < 0 { "−" } else { "" }
  "{sign}{plain_tenths(tenths.abs())}"
}

pub fn plain_tenths(tenths: Int) -> Text { (F64(tenths) / 10.0).to_fixed(1) }

pub fn listed(names: [Text]) -> Text {
  if names.size < 2 { return names.join("") }
  "{names[..names.size - 1].join(", ")} and {names[names.size - 1]}"
}

expect [-3, 0, 12].map(it => signed_tenths(it)) == ["−0.3", "0.0", "+1.2"]
expect listed(["Fig"]) == "Fig" and listed(["Fig", "Plum", "Oat"]) == "Fig, Plum and Oat"
