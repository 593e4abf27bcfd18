import ./lenses { Blur }
import ./placement { unmoved }
import ./tables { Dish, Table, Weave }
import ./verdict { Verdict }

const view = Frame { width: 150, height: 100 }

// Up to 4% of the short side.
type Radius = Int where 0 <= it <= 4
type Radii = List<Radius> where 2 <= it.size <= 4
type Square = Int where 8 <= it <= 60

test "shots that are exposed alike get no handicap, however each is blurred" (
  weave: Weave,
  square: Square,
  dish: Dish,
  blur: Blur,
  radii: Radii,
) {
  set_time_limit(120s)
  sharp = Table { weave, square: F64(square), dish }.photograph(view, blur: blur)
  shots = radii.map(radius => blur.soften(view, sharp, radius, (_, _) => true))
  alignment = Alignment { reference: 0, verdicts: shots.map(_ => Verdict.accepted(unmoved)) }
  expect handicaps(view, shots.map(shot => shot[..]), alignment) == shots.map(_ => F32(0))
}
