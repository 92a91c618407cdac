// The example in README.md, which has to change if this does.
import server/scenarios
import ./helpers { follow, launch_with_robo, say, with_server }

test "a first flight goes as README.md shows" with scenarios {
  with_server(() => {
    first_turn = launch_with_robo(8)
    expect first_turn.contains("\n16 |   . . . A . . .               |                       @ ")
    expect first_turn.ends_with("""
       1 ann           26,16  middle  launching    0 points
       2 robo          26,16  middle  launching    0 points  (computer)
      You're over the north-east in layer 3, with 10 burns left.
      Winds here: 1:?  2:?  [3:N2]  4:?  5:?  6:?
      Targets: A 8 east; B 7 north, 7 east; C 10 south, 2 west.
      Your order? (burn, hold, vent)

      """)

    expect say("ann", "burn").contains(" in layer 3, rising to 4 this turn, with 9 burns left.\n")
    expect say("ann", "burn").contains("\nWinds here: 1:?  2:?  3:N2  [4:E2]  5:?  6:?\n")
    expect say("ann", "burn").contains("; B 2 north, 2 east (`drop 40` scores 40); ")
    expect say("ann", "drop 40") == "ann dropped a marker 2 squares from B, for 40 points.\n"
    _ = say("ann", "hold")
    expect say("ann", "drop 20") == "ann dropped a marker 3 squares from A, for 20 points.\n"
    expect say("ann", "log").ends_with("""
       1     burn   3      middle  north-east  N2     26,18  9
       2     burn   4      middle  north-east  E2     28,18  8
       3     burn   5      high    north-east  NE3    1,1    7
       4     hold   6      high    south-west  SE2    3,19   7

      """)

    expect follow("vent burn hold vent", ["ann"])
      .contains("You chose to burn.\nrobo dropped a marker 1 square from B, for 70 points.\n")
    landing = say("ann", "drop 70")
    expect landing.starts_with("""
      ann dropped a marker 1 square from C, for 70 points.
      robo dropped a marker 1 square from C, for 70 points.
      robo dropped a marker 1 square from A, for 70 points.

      == Landed ==
       robo          A 70   B 70   C 70   210 points  (computer)
       ann           A 20   B 40   C 70   130 points
      """)
    expect landing.contains("\nrobo wins!\n")
  })
}
