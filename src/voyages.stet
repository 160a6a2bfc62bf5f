// The voyages, in the order that they're played. `chart.Plan` says how to read a map, and heights
// are in tenths of an inch.
import ./chart { Plan }

// `par` is the fewest steps that finish the voyage.
pub data Voyage { title: Text, story: Text, par: Size, plan: Plan }

pub const all: List<Voyage> = [
  Voyage {
    title: "Wet Ankles",
    story: "The first millstone was left on the island, a few yards short of its mill. The "
      + "deeper she wades, the higher the sea stands, so pick her way with care.",
    par: 14,
    plan: Plan {
      map: """
        #  .  .  A  1  2  2  3  2  1  #
        .  .  .  1  2  5  3  2  1  1  1
        .  .G .  1  4  6  5  1  .  .  .
        .  .  1  2  4  7  4  2  .  .o .
        #  .  1  2  3  5  6  4  .  .  .
        #  #  1  1  2  4  5  3  1  x  1
        #  #  #  1  1  4  3  2  1  1  1
        """,
      marks: [('A', :village("Eelwick", 10))],
      waters: [("Eel Water", 0)],
    },
  },
  Voyage {
    title: "The Ferry",
    story: "A millstone won't roll through water. Push it onto the barge, and push the barge "
      + "across. One more push at the far shore rolls it off.",
    par: 16,
    plan: Plan {
      map: """
        #  .  A  1  1  2  1  1  1  1  #
        .  .  .  1  2  3  5  2  x  .  1
        .  .  .  2  2  2  3  1  .  .  1
        .G .o .  1B 2  3  2  2  1  1  1
        .  .  .  1  3  6  3  5  4  2  1
        #  .  1  1  2  5  7  6  3  1  #
        #  #  #  1  1  2  3  2  1  #  #
        """,
      marks: [('A', :village("Oarsby", 10))],
      waters: [("Oar Sound", 0)],
    },
  },
  Voyage {
    title: "High and Dry",
    story: "The barge is aground on a sandbank. If she stood somewhere deep beside it, the "
      + "sea might rise just enough. Not too deep, though.",
    par: 35,
    plan: Plan {
      map: """
        #  #  1  1  2  2  1  A  .  .  #
        #  1  1  3  7  3  2  1  .  .  .
        1  1  2  4  sB 2  2  1  .  .o .G
        1  x  1  2  2  3  5  2  .  .  .
        1  .  .  1  2  2  1  1  .  .  .
        #  1  1  1  1  1  #  #  #  .  #
        """,
      marks: [('A', :village("Sandle", 15)), ('s', :bed(:sandbank, -18))],
      waters: [("Sandle Bay", 0)],
    },
  },
  Voyage {
    title: "The Drowned Ford",
    story: "An inch of water lies over the ford. Whatever she spills over the ridge will "
      + "stay there when she climbs out again.",
    par: 16,
    plan: Plan {
      map: """
        #  .  .  A  1  1  1  #  #  #  #
        .  .  .  1  2  1  1  1  #  _  #
        .G .o .  f  f  x  2  3  r  _  _
        .  .  .  1  1  .  4  9  r  _  _
        #  .  1  2  2  3  8  4  #  _  _
        #  #  1  1  2  6  4  3  #  _  #
        """,
      marks: [
        ('A', :village("Dabney", 12)),
        ('f', :bed(:ford, -10)),
        ('r', :bed(:ridge, 10)),
        ('_', :bed(:hollow, -40)),
      ],
      waters: [("Dab Water", 0), ("Salt Pan", -40)],
    },
  },
  Voyage {
    title: "Borrowed Water",
    story: "The lagoon has run low, and it's too shallow for her to raise it much. The tarn "
      + "next door has water to spare.",
    par: 23,
    plan: Plan {
      map: """
        #  2  3  #  #  1  1  A  .  .  #
        2  4  5  2  r  1  1  1  .  .o .
        3  7  9  3  r  1  1  sB .  .  .G
        2  6  4  2  #  1  1  1  1  .  .
        #  2  1  .  .  1  1  1  1  .  #
        #  .  .  .  .  .  1  x  1  #  #
        """,
      marks: [
        ('A', :village("Lowmarsh", -10)),
        ('s', :bed(:sandbank, -50)),
        ('r', :bed(:ridge, 10)),
      ],
      waters: [("The Tarn", 0), ("The Lagoon", -50)],
    },
  },
  Voyage {
    title: "There and Back",
    story: "Two fords lie between the stone and the mill, and there's too much water for "
      + "both to be dry at once.",
    par: 23,
    plan: Plan {
      map: """
        #  A  2  3  2  #  2  3  2  B  #
        .  1  4  7  3  r  3  8  5  2  1
        .  1  2  5  4  r  2  6  3  2  1
        .  .  1  2  1  .  1  2  1  1  .
        .G .o f  f  .  .  .  f  f  .  x
        #  .  #  #  #  .  #  #  #  .  .
        """,
      marks: [
        ('A', :village("Hither", 20)),
        ('B', :village("Yon", 20)),
        ('f', :bed(:ford, -8)),
        ('r', :bed(:ridge, 10)),
      ],
      waters: [("West Water", 0), ("East Water", 0)],
    },
  },
  Voyage {
    title: "A Stone to Spare",
    story: "No hole near the barge is deep enough. But she has two stones for one mill, and "
      + "a sunken stone raises the sea for good.",
    par: 44,
    plan: Plan {
      map: """
        #  .  .  .  A  1  1  1  1  #  #
        .  .  .  .  3  2  2  1  1  1  #
        .  .o .  .  1  1  2  3  2  x  1
        .G .  .o .  2  1  2  2  2  .  1
        .  .  .  .  1  2  sB 2  1  1  1
        #  .  .  .  1  1  2  1  #  #  #
        """,
      marks: [('A', :village("Quernby", 17)), ('s', :bed(:sandbank, -15))],
      waters: [("Quern Mere", 0)],
    },
  },
  Voyage {
    title: "Heavy Water",
    story: "Even up to her shins in the pool, she can't spill enough to lift the barge. "
      + "She'll need to put something else in with her.",
    par: 21,
    plan: Plan {
      map: """
        #  #  3  #  #  1  1  A  .  #  #
        #  2  4  2  r  1  1  1  .  .  #
        #  2  3  2  r  1  1  sB .o .  .
        #  .  .  1  #  1  1  1  .  .  #
        .  .o .  .  .  1  1  1  .  #  #
        .G .  .  #  #  1  x  1  #  #  #
        """,
      marks: [('A', :village("Plumley", 2)), ('s', :bed(:sandbank, -40)), ('r', :bed(:ridge, 10))],
      waters: [("The Pool", 0), ("Plum Lake", -50)],
    },
  },
  Voyage {
    title: "Bucket Chain",
    story: "The water is two basins away from where it's wanted. Pass it along, and leave "
      + "room in the harbor for her own two feet.",
    par: 22,
    plan: Plan {
      map: """
        #  2  3  2  #  1  1  #  1  1  #
        2  4  6  3  r  1  2  q  1  1  x
        2  7  9  3  #  3  5  q  1  1  A
        1  2  3  1  .  2  1  .  sB 1  1
        #  1  1  .  .  .  .  .  .o .  #
        #  #  .  .G .  .  .  .  .  .  #
        """,
      marks: [
        ('A', :village("Pailford", 8)),
        ('r', :bed(:ridge, 20)),
        ('q', :bed(:ridge, 10)),
        ('s', :bed(:sandbank, -45)),
      ],
      waters: [("Top Tarn", 0), ("The Mere", -30), ("The Harbor", -80)],
    },
  },
  Voyage {
    title: "The Promise",
    story: "The last two mills. One needs the sea high and the other needs it low, and water "
      + "that goes into the pan is hard to get back.",
    par: 42,
    plan: Plan {
      map: """
        #  #  A  1  1  2  1  #  x  #  #
        #  .  .  2  1  sB 3  1  1  #  _
        .  .o .  1  2  2  1  2  1  #  _
        .G .o .  1  1  #  3  5  4  r  _
        #  .  .  f  f  x  #  2  8  r  _
        #  #  #  #  #  #  #  B  #  #  #
        """,
      marks: [
        ('A', :village("Lastholm", 22)),
        ('B', :village("Brine", 18)),
        ('f', :bed(:ford, -6)),
        ('s', :bed(:sandbank, -18)),
        ('r', :bed(:ridge, 16)),
        ('_', :bed(:hollow, -60)),
      ],
      waters: [("Inland Sea", 0), ("Salt Pan", -60)],
    },
  },
]
