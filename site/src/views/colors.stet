// Groups of the same size have the same color on both floors, since size is what can be matched.

pub table of_size(size: Size) -> Literal {
  1    => "#aab0c4"
  2    => "#ff9d8a"
  3    => "#7cc7ff"
  4    => "#b5e37a"
  5    => "#d9a8ff"
  6    => "#ffd966"
  7    => "#6fe0d2"
  8    => "#ff9fd0"
  else => "#f2e9dc"
}
