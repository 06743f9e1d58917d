// Each keeper is named for its color.
import ./wheel { Hue }

const names: List<Text> = [
  "Poppy", "Coral", "Ginger", "Amber", "Saffron", "Lemon", "Lime", "Fern", "Clover", "Jade", "Mint",
  "Teal", "Lagoon", "Sky", "Azure", "Cobalt", "Iris", "Indigo", "Violet", "Lilac", "Orchid",
  "Fuchsia", "Peony", "Rose",
]

// A name covers no more degrees than a burrow's elbow room, so no two keepers share one.
pub fn name_of(hue: Hue) -> Text { names[hue / 15] }

expect name_of(0) == "Poppy" and name_of(14) == "Poppy" and name_of(359) == "Rose"
