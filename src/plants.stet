// What grows in the gardens.

// `letter` stands for the plant on the packet, and in a garden's plan.
pub table Plant | letter: u8 {
  bean          | 'B'
  cucumber      | 'C'
  dill          | 'D'
  fennel        | 'F'
  gourd         | 'G'
  lettuce       | 'L'
  marrow        | 'M'
  okra          | 'O'
  pea           | 'P'
  radish        | 'R'
  squash        | 'S'
  tomato        | 'T'
}

pub fn Plant.title(self) -> Text { @name[..1].upper_ascii() + @name[1..] }

pub fn Plant.from_letter(letter: u8) -> Plant? {
  Plant.all.first_where(plant => plant.letter == letter)
}

test "each plant has a letter of its own" {
  plant = each(Plant.all)
  expect Plant.from_letter(plant.letter) == plant
}
