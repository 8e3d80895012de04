// The jobs that a robot can be ordered for.

// `label` is for the order form, `doing` for a robot's blurb, and `brand` for a model's name.
pub table Chore | label: Str             | doing: Str              | brand: Str {
  plants        | "Water the plants"     | "waters the plants"     | "Sprinkle"
  shelves       | "Reach high shelves"   | "reaches high shelves"  | "Stretch"
  pancakes      | "Make pancakes"        | "makes pancakes"        | "Flapjack"
  dishes        | "Wash the dishes"      | "washes the dishes"     | "Bubble"
  floors        | "Sweep the floor"      | "sweeps the floor"      | "Swish"
  dusting       | "Do the dusting"       | "does the dusting"      | "Tickle"
  laundry       | "Carry the laundry"    | "carries the laundry"   | "Tote"
  stairs        | "Climb the stairs"     | "climbs the stairs"     | "Clamber"
  dog           | "Play with the dog"    | "plays with the dog"    | "Fetch"
  socks         | "Find lost socks"      | "finds lost socks"      | "Snoop"
  stories       | "Read bedtime stories" | "reads bedtime stories" | "Story"
  music         | "Play music"           | "plays music"           | "Boogie"
}
