import ./planes { finest_band }
import ./tables { Table, Weave }

const shape = Frame { width: 75, height: 50 }

test "a cloth is seen, and has a dish just when one stands on it" {
  scene = Table {
    weave: each(Weave.all),
    square: each(20.0, 33.0, 70.0),
    dish: each(:cake, :nothing),
  }

  band = finest_band(shape, scene.photograph(shape))
  cloth = Cloth(shape, band)
  expect cloth.is_seen and (cloth.extras() == :dish) == (scene.dish == :cake)
}

test "the dish keeps a berry, and none of the cloth around the plate" {
  band = finest_band(shape, Table {}.photograph(shape))
  dish = Cloth(shape, band).dish()
  expect dish[25 * 75 + 46] < -10.0
  for at, value in dish {
    if F64(at % 75 - 37).hypot(F64(at / 75 - 25)) > 22.0 { expect value.abs() < 0.1 }
  }
}

test "a blank shot has neither cloth nor dish" {
  band = List.filled(shape.area(), F32(0))
  cloth = Cloth(shape, band)
  expect not cloth.is_seen and cloth.extras() == :nothing and cloth.balanced() == band
}
