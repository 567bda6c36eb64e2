import ../rules/samples { disc, seam_of }
import ../rules/verdict { Cover, Sighting, judge }

// What he says of a herd of five, where the first few are merged in a chain.
fn said(merged: Size, hidden: [Size] = []) -> Text {
  covers =
    List.filled_by(5, zebra => Cover { hidden: if hidden.has(zebra) { 9 } else { 0 }, total: 10 })
  seams = List.filled_by(merged - 1, zebra => seam_of(50, 0, front: zebra, behind: zebra + 1))
  remark(judge(Sighting { covers, seams }, 60))
}

expect said(1) == "Five zebras. That’s the working week sorted."
expect said(2) == "Four? I could have sworn there were five."
expect said(3) == "Three? That’s a great many legs between them."
expect said(4) == "Two? And I don’t like the look of the big one."
expect said(5) == "One. One enormous animal. I’m not hungry after all."
expect said(5, hidden: [1, 3]) == "One, but I can smell Zeke hiding back there."

expect obstacle(:no_room) == "There’s no room to turn"
expect hiding([]) is none
expect hiding([0, 5]) == "This hides Zara and Zed for now"
expect hiding([0, 1, 5]) == "This hides Zara, Zeke and Zed for now"

test "a beast is measured from end to end" {
  poses = [Pose { x: 450, y: 200 }, Pose { x: 300, y: 260 }]
  expect beast([disc(), disc()], poses) == "It has 2 heads and 8 legs, and is 3.5 meters long."
}
