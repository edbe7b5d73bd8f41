// The puzzles, in the order that they're meant to be played. notation.stet explains their fields.
import ./stage { Stage }

pub data Chapter { title: Text, stages: List<Stage> }

pub const chapters: List<Chapter> = [
  Chapter { title: "First steps", stages: first_steps },
  Chapter { title: "Moving parts", stages: moving_parts },
  Chapter { title: "Impossible staircases", stages: impossible_staircases },
]

pub const stages: List<Stage> = chapters.flat_map(chapter => chapter.stages)

const first_steps: List<Stage> = [
  Stage.written(
    "One Good Push",
    "The spring only steps exactly one level down, and each piston sinks a level as it "
      + "lands. A piston at 1 can't sink, so it throws the spring up to 6.",
    1,
    """
      .    6r   2b   4g   6y   .
      2S   1r   5b   3g   1y   5F
      """,
  ),
  Stage.written(
    "Three Ways Down",
    "Only one of them gets the spring thrown back up. A gray stone never moves, so a stone at 1 "
      + "is a dead end.",
    2,
    """
      5r   6b   2r
      1b   2    3S
      5F   1    2
      """,
  ),
  Stage.written(
    "Give and Take",
    "Pistons of one color always add up to 7. Pressing one lifts the other, sometimes just "
      + "enough to step on.",
    2,
    """
      1b   5    6b   1
      2S   1y   5r   2r
      1    .    .    6yF
      """,
  ),
  Stage.written(
    "The Long Way Round",
    "A pointed step turns the spring the way that it points. Choose well, and then sit back.",
    1,
    """
      5pv  1r<  6mv  2p<
      2c   3o   4b   4o
      1y>  5c   3b   6y^
      2S   1m^  6rF  .
      """,
  ),
  Stage.written("Hairpin", "Point at a piston, or tap it, to see its partner.", 2, """
    5F   5    1b   4rv
    6b   6y   3r   3g
    2^   3    4gS  1y<
    """),
  Stage.written(
    "Perpetual Motion",
    "If a walk comes back to the very same board, it would never end. It's stopped with a "
      + "cheer, and you can nudge on from there.",
    2,
    """
      5    1y   2S   1
      4m>  2r   1gv  5F
      6g^  3m   5r<  6y
      """,
  ),
]

const moving_parts: List<Stage> = [
  Stage.written("Small Talk", "The flag rides on a piston, so it can move too.", 3, """
    3    2    1
    5y   1b   2gS
    2y   6b   5gF
    """),
  Stage.written("Round the Houses", "Two short walks set up a long one.", 3, """
    5m   3g   6c   5bv
    1c   2    3S   2b
    5    4    2    1y
    5F   6y   2m   4g<
    """),
  Stage.written(
    "Merry-Go-Round",
    "When one piston is thrown up to 6, its partner drops to 1.",
    3,
    """
      4cv  1r   3c<  2y
      2b>  6r   5b^  3v
      3S   2    1g   2
      2    3    5y   6gF
      """,
  ),
  Stage.written(
    "Seesaw",
    "A piston that you've used is ready again once its partner has been pressed.",
    4,
    """
      5    4S   3b   1gv
      6g   3    2    4b
      3y   4o   1r   3o<
      1m   4y   6m   6rF
      """,
  ),
  Stage.written("Doubling Back", "The way to the flag may start by leading away from it.", 4, """
    5bv  1o   3m   5c   2c
    3S   2    2b   6y   4mF
    2>   1y   5g   2g   6o
    """),
  Stage.written(
    "The Cloister",
    "Where an endless walk stops can be a useful place to stand.",
    4,
    """
      6bF  6mv  3r   4<   5
      2y   4r   6o   5    1ov
      5y   3>   2    1m^  2S
      1b   3g   4    5    4g
      """,
  ),
]

const impossible_staircases: List<Stage> = [
  Stage.written("Straight Lines", "There's nothing here to turn the spring but you.", 5, """
    5p   1y   5    6cF
    2p   3r   5m   2m
    6y   6b   1b   4r
    3    5o   2oS  1c
    """),
  Stage.written("Switchback", "Try working backward: which steps could lead onto the flag?", 5, """
    2o   3    2    1c   5mv
    2g   5r   6p   1p   2rS
    5g   6b>  2y   5y   1b<
    3    5o   2m   6c   5F
    """),
  Stage.written(
    "Waterfall",
    "There's an endless walk hidden here, and the way to the flag goes through it.",
    5,
    """
      3r   1    4bv  6m   3b<
      5c   6g   3y>  1m   4y^
      2p>  1o   5p   2c   6o
      1    2S   1g   4rF  5<
      """,
  ),
  Stage.written("Clockwork", "Every color you press is getting something else ready.", 6, """
    6r   2m   6pF  2b   5
    2ov  5o   1c   2    1g
    6c   1r   2>   3S   5b
    5y>  2y   1p   5m   6g
    """),
  Stage.written(
    "Ascending and Descending",
    "The great ring descends for ever. The flag takes more thought.",
    6,
    """
      5F   .    6g   2m>  5m
      1bv  3r   5y   1p<  1gv
      4c   1    .    3c   2
      2y   2    3    4oS  3
      6p>  4r   3o   6b^  2
      """,
  ),
  Stage.written("The Last Stair", "Seven nudges, and none to spare.", 7, """
    3p   4F   2    3    2
    4    5    6c   5y   1
    3o   6b   2r   2y   6m
    1b   4g   5r   1m   5v
    4o>  3g   1c^  2S   4p<
    """),
]
