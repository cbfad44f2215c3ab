import math { tau }
import ../sea/geometry { angle_between }

// The arms go clockwise from the top, and each turn in a name halves the wedge that it lies in.
test "each pearl is where its branch's name says, and further out than its parent's" {
  for branch in 0..branch_count {
    name = name_of(branch)
    var wedge = tau / 5.0, middle = -tau / 4.0 + tau / 5.0 * F64(name[0] - 'A')
    for letter in name.bytes[min(2, name.size)..] {
      wedge /= 2.0
      middle += if letter == 'L' { -wedge / 2.0 } else { wedge / 2.0 }
    }

    expect angle_between(pearl_of(branch).angle(), middle) < wedge / 2.0
    if parent(branch) is some(inner) { expect pearl_of(branch).length() > end_of(inner).length() }
  }
}
