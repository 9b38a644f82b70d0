// The trays that there are to cover, from the smallest to the largest.
import ./grid { Cell }

pub const max_rows = 5
pub const max_columns = 6

pub type Rows = Int where 1 <= it <= max_rows
pub type Columns = Int where 1 <= it <= max_columns

// `min_lid` is the fewest eggs that a lid may cover, and `par` is a number of lids to aim for.
pub table Tray | title: Str | rows: Rows | columns: Columns | min_lid: Int | par: Int {
  dozen        | "Dozen"    | 3          | 4                | 3            | 2
  fifteen      | "Fifteen"  | 3          | 5                | 3            | 3
  square       | "Square"   | 4          | 4                | 4            | 2
  score        | "Score"    | 4          | 5                | 4            | 3
  crate        | "Crate"    | 5          | 5                | 5            | 3
  flat         | "Flat"     | 5          | 6                | 5            | 3
}

pub fn Tray.egg_count(self) -> Int { @rows * @columns }

pub fn Tray.has(self, cell: Cell) -> Bool { 0 <= cell.row < @rows and 0 <= cell.column < @columns }

// The eggs, in the order that one would read them.
pub fn Tray.eggs(self) -> List<Cell> {
  claim result.size == @egg_count()
  claim every cell: Cell { result.has(cell) == @has(cell) }

  List.filled_by(@egg_count(), number => @egg(number))
}

// The egg that's at this position in `eggs`.
pub fn Tray.egg(self, number: Int) -> Cell {
  require 0 <= number < @egg_count()

  Cell { row: number / @columns, column: number % @columns }
}

// A way to cut the card that wins at par, from which the hint is taken.
pub table par_cut(tray: Tray) -> Str {
  :dozen   => "AAAA-A.BB-ABBB"
  :fifteen => "AAAAA-AB.CC-BBCCC"
  :square  => "AAAA-A.BB-ABBB-ABBB"
  :score   => "AAAAA-AB.CC-BBCCC-BBCCC"
  :crate   => "AAAAA-AAAAA-AB.CC-ABCCC-ABBBB"
  :flat    => "ABBCCC-ABBCCC-AB.CCC-ACCCCC-ACCCCC"
}
