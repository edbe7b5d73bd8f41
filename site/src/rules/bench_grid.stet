// The size of the workshop's grid, and how its spots are numbered.
import ./grid { Spot }

pub const rows = 5
pub const columns = 6

// The spots are numbered row by row, from the back left.
pub fn spot_numbered(number: Int) -> Spot {
  Spot { column: number % columns, row: number / columns }
}

pub fn number_of(spot: Spot) -> Int { spot.row * columns + spot.column }

pub fn all_spots() -> List<Spot> {
  List.filled_by(rows * columns, number => spot_numbered(number))
}

pub fn is_on_grid(spot: Spot) -> Bool {
  claim result == (0 <= spot.row < 5 and 0 <= spot.column < 6)

  0 <= spot.row < rows and 0 <= spot.column < columns
}
