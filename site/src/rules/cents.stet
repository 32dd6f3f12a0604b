// Splitting money in whole cents.

// Whether `part` is less than a cent from the fraction `weight / whole` of an amount.
pub spec fn is_within_a_cent(part: Int, amount: Int, weight: Int, whole: Int) -> Bool {
  (part - 1) * whole < amount * weight < (part + 1) * whole
}

// Splits an amount in proportion to the weights. What's lost by rounding one part down is carried
// to the next, so that no cent goes missing.
pub fn apportion(amount: Int, weights: [Int]) -> List<Size> {
  proved require amount >= 0 and every weight in weights { weight >= 0 }
  proved require amount == 0 or weights.sum() > 0
  claim result.size == weights.size
  claim result.sum() == amount
  claim every i, weight in weights {
    if weight == 0 {
      result[i] == 0
    } else {
      is_within_a_cent(result[i], amount, weight, weights.sum())
    }
  }

  if amount == 0 { return List.filled(weights.size, 0) }

  whole = weights.sum()
  var parts = List<Size>(), carry = 0
  for at, weight in weights {
    invariant 0 <= carry < whole and parts.sum() * whole + carry == amount * weights[..at].sum()
    invariant every i in 0..at { is_within_a_cent(parts[i], amount, weights[i], whole) }

    due = amount * weight + carry
    parts.push(due / whole)
    carry = due % whole
  }

  parts
}

expect apportion(11_55, [150_00, 450_00]) == [2_88, 8_67]
expect apportion(10, [0, 1, 0, 1, 1, 0]) == [0, 3, 0, 3, 4, 0]
expect apportion(0, [0, 0]) == [0, 0] and apportion(0, []) == []
