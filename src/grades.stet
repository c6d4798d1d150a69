// The numbers of the wild gardens, and how hard each is.

pub const wild_count = 999
pub type WildNumber = Int where 1 <= it <= wild_count

// `frosts` is how many squares of frost there are at midnight.
pub table Grade | title: Str | first: WildNumber | last: WildNumber | seedlings: Size
    | frosts: Size {
  hardy      | "Hardy"      | 1   | 333 | 3 | 2
  half_hardy | "Half-hardy" | 334 | 666 | 5 | 3
  tender     | "Tender"     | 667 | 999 | 7 | 4
}

pub fn Grade.of(number: WildNumber) -> Grade {
  Grade.all.first_where(grade => grade.first <= number <= grade.last)
    else panic("every number has a grade")
}
