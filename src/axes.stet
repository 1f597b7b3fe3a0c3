// A table's rows and its columns follow the same rules, so the code takes either one as its axis.
pub type Axis = row | column

pub table Axis.other(self) -> Axis {
  :row    => :column
  :column => :row
}

// One value for a row, and one for a column.
pub data PerAxis<T> { row: T, column: T }

pub fn PerAxis.of(self, axis: Axis) -> edit T {
  match axis {
    :row => @row
    :column => @column
  }
}
