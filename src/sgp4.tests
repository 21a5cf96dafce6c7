import vectors { vec3 }
import ./sample_sets { edited, kipepeo, only_set, vanguard }

fn position(set: Str, minutes: F64) -> Vec3<F64>? { Model(only_set(set)).position_after(minutes) }

fn miss_km(set: Str, minutes: F64, expected: Vec3<F64>) -> F64 {
  ((position(set, minutes) else panic("SGP4 has an answer")) - expected).max_abs_component()
}

test "the owner's two positions are met to their last digit" {
  expect miss_km(vanguard, 4320.0, vec3(-9060.474, 4658.710, 813.687)) <= 0.0005
  expect miss_km(kipepeo, 14_400.0, vec3(-1501.924, 4045.745, -5382.620)) <= 0.0005
}

// Each of these takes another branch of the model. They and their positions are from the 2006
// paper's own tests, but were written down from memory, with no copy of it to hand.
const nearly_round = """
  1 28057U 03049A   06177.78615833  .00000060  00000-0  35940-4 0  1836
  2 28057  98.4283 247.6961 0000884  88.1964 271.9322 14.35478080140550
  """

const under_220_km = """
  1 88888U          80275.98708465  .00073094  13844-3  66816-4 0    87
  2 88888  72.8435 115.9689 0086731  52.6988 110.5714 16.05824518  1058
  """

const under_156_km = """
  1 28350U 04020A   06167.21788666  .16154492  76267-5  18678-3 0  8894
  2 28350  64.9977 345.6130 0024870 260.7578  99.9590 16.47856722116490
  """

test "the paper's positions are met to a centimetre" {
  (set, minutes, expected) = each(
    (vanguard, 0.0, vec3(7022.46529266, -1400.08296755, 0.03995155)),
    (vanguard, 360.0, vec3(-7154.03120202, -3783.17682504, -3536.19412294)),
    (nearly_round, 0.0, vec3(-2715.28237486, -6619.26436889, -0.01341443)),
    (nearly_round, 120.0, vec3(-1816.87920942, -1835.78762132, 6661.07926465)),
    (under_220_km, 0.0, vec3(2328.96975262, -5995.22051338, 1719.97297192)),
    (under_220_km, 1440.0, vec3(2742.55398832, -6079.67009123, -326.39012649)),
    (under_156_km, 0.0, vec3(6333.08123128, -1580.82852326, 90.69355720)),
    (under_156_km, 120.0, vec3(-3990.93845855, 3052.98341907, 4155.32700629)),
  )
  expect miss_km(set, minutes, expected) < 1e-5
}

test "an orbit may be exactly round, and exactly over the equator either way" {
  round = edited(kipepeo, "0013412", each("0000000", "0013412"))
  set = edited(round, " 97.4123", each("  0.0000", "180.0000"))
  place = position(set, each(-1000.0, 0.0, 1000.0)) else panic("SGP4 has an answer")
  expect place.z.abs() < 1e-6 and 6850.0 < place.length() < 6910.0
}

test "SGP4 fails when drag has used up the eccentricity, and inside the Earth" {
  expect position(under_156_km, 1440.0) is not none and position(under_156_km, 1560.0) is none
  expect position(edited(kipepeo, "15.19431276", each("17.50000000", "99.99999999")), 0.0) is none
  expect position(edited(kipepeo, "0013412", "9999999"), 0.0) is none
}
