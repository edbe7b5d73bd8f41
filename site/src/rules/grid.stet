// Places on the field, and the ways from one to the next.

pub table Direction | columns: Int | rows: Int {
  up                | 0            | -1
  right             | 1            | 0
  down              | 0            | 1
  left              | -1           | 0
}

pub data Spot { column: Int, row: Int }

pub fn Spot.toward(self, direction: Direction) -> Spot {
  claim (result.column - @column).abs() + (result.row - @row).abs() == 1
  claim match direction {
    :up => result.row < @row
    :right => result.column > @column
    :down => result.row > @row
    :left => result.column < @column
  }

  Spot { column: @column + direction.columns, row: @row + direction.rows }
}

expect Spot { column: 2, row: 5 }.toward(:up) == Spot { column: 2, row: 4 }
expect Spot { column: 2, row: 5 }.toward(:right) == Spot { column: 3, row: 5 }
expect Spot { column: 2, row: 5 }.toward(:down) == Spot { column: 2, row: 6 }
expect Spot { column: 2, row: 5 }.toward(:left) == Spot { column: 1, row: 5 }
