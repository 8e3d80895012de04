// Every part that a robot can have, with its plug and its sockets.
import ./chores { Chore }
import ./places { Kind, Place }

// The shape of a plug or a socket. A plug fits only a socket of its own shape.
pub table Fitting | label: Str {
  axle            | "axle"
  terminal        | "battery terminal"
  post            | "post"
  ring            | "ring"
  ball            | "ball joint"
  round           | "round peg"
  square          | "square peg"
  neck            | "neck screw"
  pin             | "hat pin"
}

// What sort of part it is, with the figures that only that sort has. A base's `capacity` is the
// grams that its deck can carry, and a battery's `supply` is in watts.
pub type Role =
  | base(axles: Int, bays: Int, capacity: Int)
  | wheel
  | battery(supply: Int)
  | waist
  | body(shoulders: Int)
  | arm(wrist: Fitting)
  | tool(peg: Fitting)
  | head
  | hat

// `watts` is what the part uses, and `price` is in buttons. Sizes are in the drawing's units.
pub table Part | label: Str | role: Role | grams: Int | watts: Int | price: Int | width: Int
    | height: Int {
  saucer        | "Saucer base"       | :base(2, 2, 15_000) | 4000   | 0  | 12 | 176 | 50
  tea_tray      | "Tea-tray base"     | :base(3, 4, 25_000) | 6500   | 0  | 18 | 244 | 52
  wagon         | "Wagon base"        | :base(4, 6, 37_000) | 9000   | 0  | 25 | 314 | 56
  barge         | "Barge base"        | :base(5, 8, 56_000) | 12_000 | 0  | 34 | 386 | 60
  caster        | "Button caster"     | :wheel              | 400    | 3  | 2  | 48  | 54
  spoked_wheel  | "Buggy wheel"       | :wheel              | 600    | 3  | 3  | 68  | 76
  balloon_tire  | "Balloon tire"      | :wheel              | 1100   | 4  | 4  | 68  | 74
  brush_roller  | "Brush roller"      | :wheel              | 900    | 7  | 5  | 68  | 72
  track         | "Climbing track"    | :wheel              | 1600   | 8  | 7  | 72  | 68
  boot          | "Stomping boot"     | :wheel              | 1200   | 7  | 6  | 68  | 92
  potato        | "Potato cell"       | :battery(15)        | 300    | 0  | 1  | 32  | 46
  tin_cell      | "Tin battery"       | :battery(40)        | 1000   | 0  | 4  | 30  | 48
  lightning_jar | "Lightning jar"     | :battery(70)        | 2200   | 0  | 9  | 32  | 52
  swivel        | "Swivel stool"      | :waist              | 900    | 2  | 4  | 64  | 64
  spring        | "Bouncy spring"     | :waist              | 700    | 1  | 3  | 60  | 80
  bellows       | "Squeezebox waist"  | :waist              | 800    | 4  | 5  | 68  | 70
  scissor_lift  | "Scissor lift"      | :waist              | 2800   | 24 | 14 | 70  | 156
  mast          | "Telescope mast"    | :waist              | 2000   | 30 | 16 | 56  | 170
  can           | "Soup-can body"     | :body(2)            | 3000   | 5  | 10 | 128 | 128
  egg           | "Egg body"          | :body(2)            | 2600   | 5  | 11 | 136 | 136
  overalls      | "Overalls body"     | :body(2)            | 3400   | 6  | 12 | 140 | 122
  barrel        | "Barrel body"       | :body(4)            | 4800   | 9  | 17 | 144 | 148
  washer        | "Porthole body"     | :body(4)            | 5400   | 10 | 19 | 144 | 146
  boiler        | "Boiler body"       | :body(6)            | 7600   | 14 | 26 | 148 | 176
  dresser       | "Dresser body"      | :body(6)            | 7000   | 12 | 24 | 152 | 174
  noodle_arm    | "Noodle arm"        | :arm(:round)        | 500    | 4  | 4  | 84  | 28
  bead_arm      | "Bead arm"          | :arm(:round)        | 600    | 4  | 5  | 84  | 28
  twig_arm      | "Twig arm"          | :arm(:round)        | 400    | 3  | 3  | 84  | 28
  long_arm      | "Long-reach arm"    | :arm(:round)        | 1500   | 16 | 12 | 132 | 28
  piston_arm    | "Piston arm"        | :arm(:square)       | 1500   | 10 | 8  | 88  | 28
  girder_arm    | "Girder arm"        | :arm(:square)       | 1300   | 8  | 7  | 88  | 28
  glove         | "Waving glove"      | :tool(:round)       | 200    | 1  | 2  | 70  | 76
  pincer        | "Pincer"            | :tool(:round)       | 300    | 2  | 2  | 62  | 56
  magnet        | "Horseshoe magnet"  | :tool(:square)      | 900    | 3  | 4  | 84  | 68
  watering_can  | "Watering can"      | :tool(:square)      | 2400   | 5  | 6  | 112 | 88
  mister        | "Plant mister"      | :tool(:round)       | 700    | 10 | 5  | 96  | 92
  frying_pan    | "Flipping pan"      | :tool(:square)      | 1500   | 36 | 9  | 108 | 100
  whisk         | "Whizzy whisk"      | :tool(:round)       | 400    | 20 | 6  | 96  | 76
  dish_brush    | "Dish brush"        | :tool(:round)       | 400    | 12 | 4  | 92  | 92
  sponge        | "Jumbo sponge"      | :tool(:square)      | 1000   | 8  | 5  | 92  | 88
  broom         | "Broom"             | :tool(:square)      | 1000   | 6  | 4  | 84  | 104
  vacuum        | "Vacuum snout"      | :tool(:square)      | 2200   | 42 | 14 | 112 | 84
  duster        | "Feather duster"    | :tool(:round)       | 200    | 4  | 3  | 100 | 100
  hamper        | "Laundry hamper"    | :tool(:square)      | 2800   | 4  | 6  | 98  | 92
  ball_flinger  | "Ball flinger"      | :tool(:round)       | 500    | 14 | 6  | 100 | 100
  bone_rod      | "Bone on a string"  | :tool(:round)       | 400    | 3  | 3  | 104 | 100
  magnifier     | "Sock magnifier"    | :tool(:round)       | 400    | 2  | 5  | 92  | 92
  storybook     | "Storybook"         | :tool(:round)       | 600    | 3  | 5  | 104 | 80
  maraca        | "Maraca"            | :tool(:round)       | 300    | 5  | 3  | 92  | 92
  box_head      | "Lunchbox head"     | :head               | 1400   | 6  | 9  | 124 | 102
  dome_head     | "Gumdrop head"      | :head               | 1200   | 6  | 9  | 116 | 104
  cat_head      | "Kitten head"       | :head               | 1300   | 7  | 11 | 128 | 102
  television    | "Television head"   | :head               | 2600   | 22 | 16 | 128 | 108
  bookworm      | "Bookworm head"     | :head               | 1800   | 14 | 18 | 120 | 112
  spyglass      | "Big-eye head"      | :head               | 1500   | 12 | 13 | 116 | 114
  radio         | "Radio head"        | :head               | 2000   | 16 | 14 | 128 | 104
  antenna       | "Bobble antenna"    | :hat                | 100    | 1  | 1  | 36  | 56
  bow           | "Best bow"          | :hat                | 100    | 0  | 2  | 76  | 44
  party_hat     | "Party hat"         | :hat                | 100    | 0  | 2  | 52  | 70
  bowler        | "Daisy bowler"      | :hat                | 300    | 0  | 3  | 84  | 62
  rain_cloud    | "Pet rain cloud"    | :hat                | 1400   | 18 | 12 | 104 | 88
  propeller     | "Dusting propeller" | :hat                | 500    | 16 | 7  | 96  | 52
  sock_basket   | "Balancing basket"  | :hat                | 2400   | 2  | 6  | 88  | 70
  gramophone    | "Gramophone"        | :hat                | 1600   | 10 | 11 | 92  | 88
}

pub table can_do(part: Part, chore: Chore) -> Bool {
  :watering_can or :mister or :rain_cloud | :plants   => true
  :scissor_lift or :mast or :long_arm     | :shelves  => true
  :frying_pan or :whisk                   | :pancakes => true
  :dish_brush or :sponge                  | :dishes   => true
  :broom or :vacuum or :brush_roller      | :floors   => true
  :duster or :vacuum or :propeller        | :dusting  => true
  :hamper or :sock_basket                 | :laundry  => true
  :track or :boot                         | :stairs   => true
  :ball_flinger or :bone_rod              | :dog      => true
  :magnifier or :spyglass or :bookworm    | :socks    => true
  :storybook or :television or :bookworm  | :stories  => true
  :maraca or :radio or :gramophone        | :music    => true
  _                                       | _         => false
}

// The order form offers no chore that no part can do.
claim every chore: Chore {
  any part: Part { can_do(part, chore) }
}

pub fn Part.chores(self) -> List<Chore> { Chore.all.filter(chore => can_do(self, chore)) }

pub fn Part.kind(self) -> Kind {
  match @role {
    :base(_, _, _) => :base
    :wheel => :wheel
    :battery(_) => :battery
    :waist => :waist
    :body(_) => :body
    :arm(_) => :arm
    :tool(_) => :tool
    :head => :head
    :hat => :hat
  }
}

// A base has no plug, and every other part has one.
pub fn Part.plug(self) -> Fitting? {
  match @role {
    :base(_, _, _) => none
    :wheel => Fitting.axle
    :battery(_) => Fitting.terminal
    :waist => Fitting.post
    :body(_) => Fitting.ring
    :arm(_) => Fitting.ball
    :tool(peg) => peg
    :head => Fitting.neck
    :hat => Fitting.pin
  }
}

// The shape of this part's socket for `place`, or none if it has no such socket.
pub fn Part.socket(self, place: Place) -> Fitting? {
  match (@role, place.kind) {
    (:base(axles, _, _), :wheel) if place.number <= axles => Fitting.axle
    (:base(_, bays, _), :battery) if place.number <= bays => Fitting.terminal
    (:base(_, _, _), :waist) => Fitting.post
    (:waist, :body) => Fitting.ring
    (:body(shoulders), :arm) if place.number <= shoulders => Fitting.ball
    (:body(_), :head) => Fitting.neck
    (:arm(wrist), :tool) => wrist
    (:head, :hat) => Fitting.pin
    else => none
  }
}

pub fn fits(part: Part, host: Part, place: Place) -> Bool {
  // No socket takes the wrong sort of part, such as a hat on an axle.
  claim if result { part.kind() == place.kind }

  part.plug() is some(plug) and host.socket(place) == plug
}

// The shape of an arm's wrist, or of the wrist that a tool needs.
pub fn Part.wrist(self) -> Fitting? {
  if @role is :arm(shape) | :tool(shape) { shape } else { none }
}

pub fn Part.supply(self) -> Int {
  if @role is :battery(supply) { supply } else { 0 }
}

pub fn Part.capacity(self) -> Int {
  if @role is :base(_, _, capacity) { capacity } else { 0 }
}

pub fn Part.axles(self) -> Int {
  if @role is :base(axles, _, _) { axles } else { 0 }
}

pub fn Part.bays(self) -> Int {
  if @role is :base(_, bays, _) { bays } else { 0 }
}

pub fn Part.shoulders(self) -> Int {
  if @role is :body(shoulders) { shoulders } else { 0 }
}

pub fn parts_of(kind: Kind) -> List<Part> { Part.all.filter(part => part.kind() == kind) }
