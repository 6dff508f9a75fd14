// Well-known sights, which the form offers so that a guide needn't write every one from nothing.
import ../../share/sky { Details }

pub const classics: List<Details> = [
  Details {
    name: "Polaris",
    kind: :star,
    directions: "Find the two stars at the end of the Big Dipper's bowl. Follow them out of the bowl for five times their gap, to a modest star that stands alone.",
  },
  Details {
    name: "Sirius",
    kind: :star,
    directions: "Follow the line of Orion's Belt, away from orange Aldebaran, to the brightest star of the night.",
  },
  Details {
    name: "Arcturus",
    kind: :star,
    directions: "Carry on along the curve of the Big Dipper's handle, until you reach a bright orange star.",
  },
  Details {
    name: "Cassiopeia",
    kind: :constellation,
    directions: "Look across Polaris from the Big Dipper, and as far again, for five stars in a wide W.",
  },
  Details {
    name: "Southern Cross",
    kind: :constellation,
    directions: "Face south and find two bright stars side by side. They point to a small kite of four.",
  },
  Details {
    name: "Pleiades",
    kind: :deep_sky,
    directions: "Follow Orion's Belt to orange Aldebaran, and go on to a tiny, misty dipper. It's clearest if you look just beside it.",
  },
  Details {
    name: "Orion Nebula",
    kind: :deep_sky,
    directions: "Three faint stars hang from Orion's Belt like a sword. The fuzzy one in the middle is the nebula.",
  },
]
