// Folds the repetitive rows of a database join into nested records.

pub module

import ./src/shape
import ./src/value

pub type Value = value.Value
pub type Float = value.Float
pub type Numeric = value.Numeric

pub type Shape = shape.Shape
pub type ShapeError = shape.ShapeError
