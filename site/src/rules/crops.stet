// What the neighbors grow and wish for. Zucchini isn't here, since nobody wishes for it.
pub table Crop | label: Str  | color: Literal {
  tomato       | "tomatoes"  | "#dd4433"
  corn         | "corn"      | "#eab819"
  eggplant     | "eggplants" | "#7d4bab"
  carrot       | "carrots"   | "#f0821e"
  peas         | "peas"      | "#2f9150"
  garlic       | "garlic"    | "#4a8bc9"
  radish       | "radishes"  | "#e8609c"
}
