// Says whether the terminal has too few colors for smooth shading, which would turn to gray there.

pub port Palette {
  is_coarse() -> Bool
}

pub data Colors { is_true_color: Bool }

pub Colors is Palette {
  fn is_coarse(self) -> Bool { not @is_true_color }
}

default Palette = Colors { is_true_color: true }
