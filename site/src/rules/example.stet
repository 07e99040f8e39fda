// The made-up family that a first visit shows.
import ./calendar { Fortnight }
import ./household { Family, Household, Ink }
import ./plan { Pair }
import ./row { Span }

// Each letter is a quarter hour, where w is awake and f is feeding. Two nights weren't recorded.
const diary: List<Text> = [
  ".....ww............ffw...........ff.........ww..........",
  ".....................ff............ffww..........ffw....",
  ".................ffw......w.........ff..........wff.....",
  "",
  ".ww.................ffww..........ff......ww.......ff...",
  "..................ff....www......ffw...........ff.......",
  "............w.........ffw............ff...........wff...",
  "........................ff..............ffw.............",
  "..w.............ffww.....ww.......ffww..........ff......",
  "",
  "...................ffw.............ff......w......ffw...",
  ".......ww...........ff.....ww.........ffw...........ff..",
  "..................ffw...........ff.......ww......ff.....",
  ".....................ffww...........ff.........wff......",
]

pub fn household(fortnight: Fortnight) -> Household {
  names = Pair<Text> { first: "Maya", second: "Sam" }
  var example = Household(Family { baby: "Juno", names, settling: Pair { first: 30, second: 10 } })
  example.is_example = true

  for i, date in fortnight.ended() {
    for quarter, letter in diary[i].bytes {
      if letter == '.' { continue }
      ink = Ink.baby(date, if letter == 'f' { :feeding } else { :awake })
      example.apply(:paint(Span.between(quarter, quarter), ink), fortnight.tonight)
    }
  }

  // Sam gets home at 8 pm, has the baby until 11, and leaves for work at 7:30 am.
  paint(edit example, 0, 4, :place(:second, :away))
  paint(edit example, 12, 14, :place(:second, :up))
  paint(edit example, 50, 56, :place(:second, :away))
  paint(edit example, 0, 16, :duty(:second))

  // Maya goes to bed at 9:30 pm, and has the rest of the night. From 2 am, only she can feed.
  paint(edit example, 10, 50, :place(:first, :in_bed))
  paint(edit example, 16, 56, :duty(:first))
  paint(edit example, 28, 56, :only_feeder(:first))
  example
}

fn paint(edit example: Household, from: Int, to: Int, ink: Ink) {
  example.apply(:paint(Span { from, to }, ink), none)
}
