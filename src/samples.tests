// Values that the tests of several modules share.
import ./grading { Band, Boundaries, Grade }
import ./hopper { Stone }
import ./units { Color, Measurement, Name, Reading, Weight }

pub fn grade(name: Name, weights: (Weight, Weight), colors: (Color, Color)) -> Grade {
  Grade {
    name,
    weight: Band { from: weights.0, to: weights.1 },
    color: Band { from: colors.0, to: colors.1 },
  }
}

// Stones are small below half a carat. Larger ones are white below color 400, and otherwise tinted.
pub fn standard() -> Boundaries {
  Boundaries("standard", [
    grade("small", (0, 5_000), (0, 1_000)),
    grade("white", (5_000, 1_000_000), (0, 400)),
    grade("tinted", (5_000, 1_000_000), (400, 1_000)),
  ]) catch _ {
    panic("these boundaries are sound")
  }
}

// Stones are fine below this weight, and otherwise coarse.
pub fn split_at(boundary: Weight) -> Boundaries {
  Boundaries("split", [
    grade("fine", (0, boundary), (0, 1_000)),
    grade("coarse", (boundary, 1_000_000), (0, 1_000)),
  ]) catch _ {
    panic("these boundaries are sound")
  }
}

// A measurement in which both readings have the same uncertainty.
pub fn measured(weight: Weight, color: Color, uncertainty: Size = 5) -> Measurement {
  Measurement {
    weight: Reading { value: weight, uncertainty },
    color: Reading { value: color, uncertainty },
  }
}

pub fn round_stone(weight: Weight) -> Stone {
  length =
    (4_770.0 * (F64(weight) / 10_000.0).cbrt()).to_int() else panic("a stone isn't that long")
  Stone { weight, color: 400, length }
}
