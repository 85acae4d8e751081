// The International Standard Atmosphere's two lowest layers. The upper one really ends at 20 km,
// and is continued from there.
import extra/dual { Dual, Elementary }

pub const gravity = 9.80665  // m/s²

const gas_constant = 287.05287        // J/(kg·K), for dry air
const sea_level_density = 1.225       // kg/m³
const sea_level_temperature = 288.15  // K
const lapse_rate = 0.0065             // K/m
const tropopause = 11_000.0           // m

// Returns kg/m³, for an altitude in meters above sea level.
pub fn density<T: Elementary>(altitude: T) -> T {
  if altitude.real() <= tropopause { return troposphere_density(altitude) }

  // Above the tropopause, the temperature is constant.
  scale_height = gas_constant * (sea_level_temperature - lapse_rate * tropopause) / gravity
  ((tropopause - altitude) / scale_height).exp() * troposphere_density(F64(tropopause))
}

fn troposphere_density<T: Elementary>(altitude: T) -> T {
  temperature_ratio = 1.0 - altitude * (lapse_rate / sea_level_temperature)
  temperature_ratio.pow(gravity / (gas_constant * lapse_rate) - 1.0) * sea_level_density
}

test "matches the published table" {
  (altitude, published) = each(
    (0.0, 1.225),
    (1000.0, 1.1116),
    (5000.0, 0.7361),
    (11_000.0, 0.3639),
    (15_000.0, 0.1937),
    (20_000.0, 0.0880),
  )
  expect density(altitude).is_near(published, 0.0001)
}

// The sensitivities depend on this slope, in both layers.
test "a dual altitude gives the density's slope" (meters: u16) {
  altitude = F64(meters) + each(0.5, 11_000.5)
  slope = (density(altitude + 0.25) - density(altitude - 0.25)) / 0.5
  [tracked] = Dual.variables([altitude])
  expect density(tracked).v.is_near(density(altitude), 1e-12)
  expect density(tracked).d[0].is_near(slope, slope.abs() * 1e-6)
}
