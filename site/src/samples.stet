// The workshop's sample charts. Rows and columns are numbered here as they're printed, from 1.
import ./notation { read_chart }
import ./piece { Area, Figure, Motif, Part, Piece }
import ./span { Span }

const front_picture: Str = embed "charts/front.txt"
const sleeve_picture: Str = embed "charts/sleeve.txt"

pub table Sample | label: Str {
  front          | "Sweater front"
  sleeve         | "Sleeve"
}

pub fn Sample.piece(self) -> Piece {
  (picture, motifs) = match self {
    :front => (front_picture, front_motifs())
    :sleeve => (sleeve_picture, sleeve_motifs())
  }

  chart = read_chart(picture) catch _ { panic("a sample chart can't be knitted") }
  Piece { chart, motifs }
}

fn numbered(first: Int, last: Int) -> Span { Span { from: first - 1, to: last } }

fn area(rows: (Int, Int), columns: (Int, Int)) -> Area {
  Area { rows: numbered(rows.0, rows.1), columns: numbered(columns.0, columns.1) }
}

fn figure(name: Str, rows: (Int, Int), columns: (Int, Int)) -> Figure {
  Figure { name, area: area(rows, columns) }
}

fn part(name: Str, first: Int, last: Int) -> Part { Part { name, rows: numbered(first, last) } }

fn front_motifs() -> List<Motif> {
  [
    Motif {
      name: "Lace diamonds",
      thumbnail: area((27, 39), (11, 23)),
      figures: [
        figure("The upper left diamond", (39, 50), (30, 41)),
        figure("The upper right diamond", (39, 50), (11, 22)),
        figure("The lower left diamond", (27, 38), (30, 41)),
        figure("The lower right diamond", (27, 38), (11, 22)),
      ],
      parts: [part("Where it narrows", 7, 12), part("Where it widens", 1, 6)],
    },
    Motif {
      name: "Rope cables",
      thumbnail: area((29, 41), (2, 15)),
      figures: [
        figure("The left cable", (27, 50), (40, 47)),
        figure("The right cable", (27, 50), (5, 12)),
      ],
      parts: [
        part("The fourth twist", 19, 24),
        part("The third twist", 13, 18),
        part("The second twist", 7, 12),
        part("The first twist", 1, 6),
      ],
    },
    Motif {
      name: "Coca leaves",
      thumbnail: area((27, 39), (20, 32)),
      figures: [
        figure("The upper leaf", (39, 50), (21, 31)),
        figure("The lower leaf", (27, 38), (21, 31)),
      ],
      parts: [part("Its tip", 9, 12), part("Its widest part", 5, 8), part("Its base", 1, 4)],
    },
    Motif {
      name: "Alpacas",
      thumbnail: area((11, 24), (38, 51)),
      figures: [
        figure("The far left alpaca", (11, 26), (39, 51)),
        figure("The middle left alpaca", (11, 26), (26, 38)),
        figure("The middle right alpaca", (11, 26), (14, 25)),
        figure("The far right alpaca", (11, 26), (1, 13)),
      ],
      parts: [
        part("Above its ears", 14, 16),
        part("Level with its head", 11, 13),
        part("Level with its neck", 8, 10),
        part("Level with its body", 4, 7),
        part("Level with its legs", 1, 3),
      ],
    },
    Motif {
      name: "Mountains",
      thumbnail: area((4, 12), (20, 29)),
      figures: [figure("The mountains", (5, 11), (1, 51))],
    },
    Motif {
      name: "Ribbed hem",
      thumbnail: area((1, 6), (22, 28)),
      figures: [figure("The hem", (1, 6), (1, 51))],
    },
    Motif {
      name: "Armhole edges",
      thumbnail: area((41, 50), (1, 10)),
      figures: [
        figure("The left edge", (27, 50), (46, 51)),
        figure("The right edge", (27, 50), (1, 6)),
      ],
      parts: [part("In the shaping", 17, 24), part("Below the shaping", 1, 16)],
    },
  ]
}

fn sleeve_motifs() -> List<Motif> {
  [
    Motif {
      name: "Plait",
      thumbnail: area((18, 36), (11, 24)),
      figures: [figure("The plait", (12, 40), (10, 25))],
      parts: [
        part("Near the top", 21, 29), part("In the middle", 11, 20), part("Near the cuff", 1, 10),
      ],
    },
    Motif {
      name: "Seed stitch",
      thumbnail: area((30, 38), (3, 9)),
      figures: [
        figure("The left side", (12, 40), (24, 34)),
        figure("The right side", (12, 40), (1, 11)),
      ],
    },
    Motif {
      name: "Mountains",
      thumbnail: area((4, 12), (13, 22)),
      figures: [figure("The mountains", (5, 12), (1, 34))],
    },
    Motif {
      name: "Ribbed cuff",
      thumbnail: area((1, 7), (8, 14)),
      figures: [figure("The cuff", (1, 6), (1, 34))],
    },
  ]
}
