// How each theme is shown.
import ../../src/subjects { Theme }

pub table label(theme: Theme) -> Str {
  :history   => "History"
  :people    => "People"
  :nature    => "Nature"
  :places    => "Places"
  :science   => "Science"
  :arts      => "Arts"
  :sport     => "Sport"
  :transport => "Transport"
  :festivals => "Festivals"
}
