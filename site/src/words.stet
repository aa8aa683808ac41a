// How figures are written.
pub fn money(credits: Int) -> Text { "¢{credits.with_commas()}" }

pub fn kilowatts(power: Int) -> Text { "{power.with_commas()} kW" }

pub fn tonnes(ice: Int) -> Text { ice.with_noun("tonne", "tonnes") }

pub fn colonists(count: Int) -> Text { count.with_noun("colonist", "colonists") }

pub fn latitude_text(degrees: Int) -> Text {
  if degrees == 0 { "0°" } else if degrees > 0 { "{degrees}°N" } else { "{-degrees}°S" }
}
