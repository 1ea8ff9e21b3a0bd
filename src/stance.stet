// How a scrap of paper is divided into a wrestler, and the body that comes of it.
import ./units { degree, mm }

pub const allowance = 12

// The squares of paper in one part of a wrestler. No part can be left out.
pub type Squares = Int where 1 <= it <= allowance

pub type Stance {
  pub readonly height: Squares,
  pub readonly feet: Squares,
  pub readonly arms: Squares,
}
  // No wrestler uses more paper than the allowance.
  claim @height + @feet + @arms <= allowance

pub type BadCut = missing_part | too_much_paper

pub fn cut(height: Int, feet: Int, arms: Int) -> Stance {
  claim succeeds == (height >= 1 and feet >= 1 and arms >= 1 and height + feet + arms <= 12)
  claim if succeeds {
    result.height == height and result.feet == feet and result.arms == arms
  }

  if height < 1 or feet < 1 or arms < 1 { fail BadCut.missing_part }
  if i128(height) + feet + arms > allowance { fail BadCut.too_much_paper }
  Stance { height, feet, arms }
}

pub fn Stance.shoulder_height(self) -> Int { (30 + 5 * @height) * mm }

// The distance from the middle of the feet to the toe, and to the heel.
pub fn Stance.half_base(self) -> Int { (3 + @feet) * mm }

pub fn Stance.reach(self) -> Int { (20 + 5 * @arms) * mm }

// How far the wrestler can lean either way with nobody to hold him up.
pub fn Stance.tipping_angle(self) -> Int { (14 + @feet) * degree }

// The weight of the arms pulls him forward by this much.
pub fn Stance.resting_lean(self) -> Int { @arms * 13 * degree / 10 }
