// Everything that can happen to a llama before she sets off.

pub type Kind = grooming | dawdling | strapping | loading | treat

pub table Step | kind: Kind | label: Str {
  brush_neck   | :grooming  | "Brush her neck"
  brush_back   | :grooming  | "Brush her back"
  comb_tail    | :grooming  | "Comb her tail"
  pick_burrs   | :grooming  | "Pick out the burrs"
  trim_toes    | :grooming  | "Trim her toenails"
  wash_face    | :grooming  | "Wash her face"
  fly_spray    | :grooming  | "Spray for flies"
  whistle      | :dawdling  | "Whistle a tune"
  sneeze       | :dawdling  | "Sneeze"
  map          | :dawdling  | "Unfold the map"
  photo        | :dawdling  | "Take her photo"
  pat_dog      | :dawdling  | "Pat the dog"
  watch        | :dawdling  | "Check your watch"
  coffee       | :dawdling  | "Sip your coffee"
  goat         | :dawdling  | "Let the goat in"
  halter       | :strapping | "Buckle the halter"
  lead         | :strapping | "Clip on the lead"
  bell         | :strapping | "Tie on the bell"
  tassels      | :strapping | "Add ear tassels"
  hat          | :strapping | "Put on her hat"
  sunglasses   | :strapping | "Add sunglasses"
  scarf        | :strapping | "Lend her your scarf"
  socks        | :strapping | "Pull on her socks"
  bow          | :strapping | "Tie a tail bow"
  blanket      | :strapping | "Lay the blanket"
  saddle       | :strapping | "Set the saddle"
  cinch        | :strapping | "Tighten the cinch"
  chest_strap  | :strapping | "Fix the chest strap"
  basket       | :loading   | "Hang the basket"
  potatoes     | :loading   | "Load the potatoes"
  melon        | :loading   | "Load the melon"
  pan          | :loading   | "Hook on the pan"
  tent         | :loading   | "Lash on the tent"
  hen          | :loading   | "Perch the hen"
  guitar       | :loading   | "Sling the guitar"
  parasol      | :loading   | "Raise the parasol"
  lantern      | :loading   | "Hang the lantern"
  apple        | :treat     | "Offer an apple"
  carrot       | :treat     | "Offer a carrot"
  clover       | :treat     | "Offer clover"
}

// What has to have been done earlier in the same routine.
pub table need(step: Step) -> Step? {
  :lead or :bell                           => :halter
  :bow                                     => :comb_tail
  :saddle                                  => :blanket
  :cinch or :chest_strap or :basket        => :saddle
  :tent or :guitar or :parasol or :lantern => :saddle
  :potatoes or :melon or :pan              => :basket
  :hen                                     => :tent
  else                                     => none
}

// A need is always higher in the table, so no chain of needs goes round in a circle.
claim every step: Step {
  if need(step) is some(needed) { Int(needed) < Int(step) }
}
