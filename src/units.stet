// Lengths and angles are whole numbers of thousandths, so a result and its mirror image round
// alike.
pub const mm = 1000
pub const degree = 1000
pub const radian = 57_296
