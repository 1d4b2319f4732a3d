// How each theme is shown. The inks are dark enough for white lettering.
import icons
import ../../src/subjects { Theme }

pub data Look { label: Str, picture: icons.Drawing, ink: Literal }

pub table look(theme: Theme) -> Look {
  :history   => Look { label: "History", picture: icons.landmark, ink: "#7a4a2b" }
  :people    => Look { label: "People", picture: icons.feather, ink: "#6b3a78" }
  :nature    => Look { label: "Nature", picture: icons.bird, ink: "#2f6b45" }
  :places    => Look { label: "Places", picture: icons.mountain_snow, ink: "#17697a" }
  :science   => Look { label: "Science", picture: icons.atom, ink: "#2b4590" }
  :arts      => Look { label: "Arts", picture: icons.drama, ink: "#a03363" }
  :sport     => Look { label: "Sport", picture: icons.medal, ink: "#a8500f" }
  :transport => Look { label: "Transport", picture: icons.sailboat, ink: "#3d5166" }
  :festivals => Look { label: "Festivals", picture: icons.party_popper, ink: "#a82a2f" }
}
