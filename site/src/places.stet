// The places on a robot where a part can go. Each place but the base is one socket on its host.

pub type Kind = base | wheel | battery | waist | body | arm | tool | head | hat

// The rows are in assembly order. `number` tells apart the places of one kind. Odd ones are on the
// left of the picture.
pub table Place | kind: Kind | number: Int | label: Str {
  base          | :base      | 1           | "base"
  wheel_1       | :wheel     | 1           | "wheels"
  wheel_2       | :wheel     | 2           | "wheels"
  wheel_3       | :wheel     | 3           | "wheels"
  wheel_4       | :wheel     | 4           | "wheels"
  wheel_5       | :wheel     | 5           | "wheels"
  bay_1         | :battery   | 1           | "bay 1"
  bay_2         | :battery   | 2           | "bay 2"
  bay_3         | :battery   | 3           | "bay 3"
  bay_4         | :battery   | 4           | "bay 4"
  bay_5         | :battery   | 5           | "bay 5"
  bay_6         | :battery   | 6           | "bay 6"
  bay_7         | :battery   | 7           | "bay 7"
  bay_8         | :battery   | 8           | "bay 8"
  waist         | :waist     | 1           | "waist"
  body          | :body      | 1           | "body"
  arm_1         | :arm       | 1           | "left arm"
  arm_2         | :arm       | 2           | "right arm"
  arm_3         | :arm       | 3           | "upper left arm"
  arm_4         | :arm       | 4           | "upper right arm"
  arm_5         | :arm       | 5           | "top left arm"
  arm_6         | :arm       | 6           | "top right arm"
  hand_1        | :tool      | 1           | "left hand"
  hand_2        | :tool      | 2           | "right hand"
  hand_3        | :tool      | 3           | "upper left hand"
  hand_4        | :tool      | 4           | "upper right hand"
  hand_5        | :tool      | 5           | "top left hand"
  hand_6        | :tool      | 6           | "top right hand"
  head          | :head      | 1           | "head"
  hat           | :hat       | 1           | "hat"
}

// The place of the part that has this socket.
pub fn Place.host(self) -> Place? {
  // Only the base stands by itself, and a socket is always there before the part that goes in it.
  claim (result is none) == (self == :base)
  claim if result is some(host) { Int(host) < Int(self) }

  match self {
    :base => none
    :body => Place.waist
    :hat => Place.head
    :hand_1 => Place.arm_1
    :hand_2 => Place.arm_2
    :hand_3 => Place.arm_3
    :hand_4 => Place.arm_4
    :hand_5 => Place.arm_5
    :hand_6 => Place.arm_6
    else => if @kind is :arm | :head { Place.body } else { Place.base }
  }
}

// Wheels are swapped and locked as a set, which goes by the name of its first wheel.
pub fn Place.lead(self) -> Place {
  if @kind == :wheel { :wheel_1 } else { self }
}

pub fn Place.is_on_left(self) -> Bool { @number % 2 == 1 }

pub fn places_of(kind: Kind) -> List<Place> { Place.all.filter(place => place.kind == kind) }
