// Compares independent draws with the chances that they should have.

import clumps { Label }

// Whether each band of labels has its share of these independent draws, to within five standard
// errors. The bands are equally wide, and `chances` has one for each.
pub fn follows(draws: [Label], label_count: Int, chances: [F64]) -> Bool {
  var counts = List.filled(chances.size, 0)
  for label in draws { counts[Int(label) * chances.size / label_count] += 1 }

  every band, chance in chances { is_as_expected(counts[band], draws.size, chance) }
}

pub fn is_as_expected(count: Int, tries: Int, chance: F64) -> Bool {
  expected = F64(tries) * chance
  (F64(count) - expected).abs() <= 5.0 * (expected * (1.0 - chance)).sqrt()
}

pub fn shares_of(weights: [F64]) -> List<F64> {
  var total = 0.0
  for weight in weights { total += weight }
  weights.map(weight => weight / total)
}
