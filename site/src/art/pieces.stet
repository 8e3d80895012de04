// The whole drawing of a piece, with its plug and its sockets.
import ../layout { Piece, Socket }
import ../parts { Fitting, Part }
import ../places { Place }
import ./arms
import ./bodies
import ./chassis
import ./heads
import ./paint { Ink }
import ./shapes { Drawing, blob, placed, rect }
import ./tools

// The sockets go behind the part, so that only their rims show.
pub fn drawing_of(piece: Piece) -> Drawing {
  plug = if piece.part.plug() is some(fitting) {
    placed(
      [blob(look(fitting).plug, look(fitting).ink).thin()],
      0,
      0,
      degrees: plug_turn(piece.place),
    )
  } else {
    []
  }

  plug + piece.sockets().flat_map(collar) + part_drawing(piece.part, piece.rise)
}

// A plug and its socket have the same ink. Plugs are drawn pointing down, and are small enough for
// the socket's collar to hide.
data Look { ink: Ink, plug: Literal, width: Int, radius: Int = 3 }

table look(fitting: Fitting) -> Look {
  :axle     => Look { ink: :steel, plug: "M-4-2V10L0 15L4 10V-2Z", width: 24 }
  :terminal => Look { ink: :yellow, plug: "M-8-2V12H-3V-2ZM3-2V12H8V-2Z", width: 26 }
  :post     => Look { ink: :green, plug: "M-13-2L-8 14H8L13-2Z", width: 44 }
  :ring     => Look { ink: :violet, plug: "M-12-2V6H-7V14H7V6H12V-2Z", width: 36 }
  :ball     => Look { ink: :metal, plug: "M-3-2V2a7 7 0 1 0 6 0V-2Z", width: 24 }
  :round    => Look { ink: :water, plug: "M-6-2V8a6 6 0 0 0 12 0V-2Z", width: 24, radius: 7 }
  :square   => Look { ink: :orange, plug: "M-8-2V14H8V-2Z", width: 28, radius: 1 }
  :neck     => Look { ink: :straw, plug: "M-9-2V2l3 3-3 3 3 3v3H6v-3l3-3-3-3 3-3V-2Z", width: 40 }
  :pin      => Look { ink: :pink, plug: "M-3-2V7L0 15L3 7V-2Z", width: 20 }
}

// The degrees to turn a plug by, so that it points into its host.
fn plug_turn(place: Place) -> Int {
  match place.kind {
    :wheel => 180
    :arm | :tool => 90
    else => 0
  }
}

fn collar(socket: Socket) -> Drawing {
  Look { ink, width, radius, .. } = look(socket.fitting)

  // A body isn't mirrored as its arms are, so its left shoulders have to face the other way.
  turn = if socket.place.kind == :arm and socket.place.is_on_left() {
    -90
  } else {
    plug_turn(socket.place)
  }

  placed([rect(-width / 2, 0, width, 17, radius, ink)], socket.at.x, socket.at.y, degrees: turn)
}

fn part_drawing(part: Part, rise: Int) -> Drawing {
  match part {
    :saucer => chassis.saucer()
    :tea_tray => chassis.tea_tray()
    :wagon => chassis.wagon()
    :barge => chassis.barge()
    :caster => chassis.caster()
    :spoked_wheel => chassis.spoked_wheel()
    :balloon_tire => chassis.balloon_tire()
    :brush_roller => chassis.brush_roller()
    :track => chassis.track()
    :boot => chassis.boot()
    :potato => chassis.potato()
    :tin_cell => chassis.tin_cell()
    :lightning_jar => chassis.lightning_jar()
    :swivel => chassis.swivel()
    :spring => chassis.spring()
    :bellows => chassis.bellows()
    :scissor_lift => chassis.scissor_lift()
    :mast => chassis.mast()
    :can => bodies.can()
    :egg => bodies.egg()
    :overalls => bodies.overalls()
    :barrel => bodies.barrel()
    :washer => bodies.washer()
    :boiler => bodies.boiler()
    :dresser => bodies.dresser()
    :noodle_arm => arms.noodle_arm(part.width, rise)
    :bead_arm => arms.bead_arm(part.width, rise)
    :twig_arm => arms.twig_arm(part.width, rise)
    :long_arm => arms.long_arm(part.width, rise)
    :piston_arm => arms.piston_arm(part.width, rise)
    :girder_arm => arms.girder_arm(part.width, rise)
    :glove => tools.glove()
    :pincer => tools.pincer()
    :magnet => tools.magnet()
    :watering_can => tools.watering_can()
    :mister => tools.mister()
    :frying_pan => tools.frying_pan()
    :whisk => tools.whisk()
    :dish_brush => tools.dish_brush()
    :sponge => tools.sponge()
    :broom => tools.broom()
    :vacuum => tools.vacuum()
    :duster => tools.duster()
    :hamper => tools.hamper()
    :ball_flinger => tools.ball_flinger()
    :bone_rod => tools.bone_rod()
    :magnifier => tools.magnifier()
    :storybook => tools.storybook()
    :maraca => tools.maraca()
    :box_head => heads.box_head()
    :dome_head => heads.dome_head()
    :cat_head => heads.cat_head()
    :television => heads.television()
    :bookworm => heads.bookworm()
    :spyglass => heads.spyglass()
    :radio => heads.radio()
    :antenna => heads.antenna()
    :bow => heads.bow()
    :party_hat => heads.party_hat()
    :bowler => heads.bowler()
    :rain_cloud => heads.rain_cloud()
    :propeller => heads.propeller()
    :sock_basket => heads.basket()
    :gramophone => heads.gramophone()
  }
}
