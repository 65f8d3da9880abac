// What the human seems to need, judging only by what they've done in the open.
import ./cards { Face, less }
import ./figures { Figure }
import ./game { Meld }
import ./search { Reach }
import ./sightings { Sighting }

// From the safest discard to the most dangerous.
pub type Need = unknown | collects_figure | completes_play

pub type Tells {
  // Cards that were seen in the human's hand. One is forgotten when any card like it leaves.
  pub readonly held: List<Face>,
  // Figures that they picked up, and haven't since discarded or passed over.
  collected: Set<Figure>,
}

// How far a person is expected to see.
const human_reach = Reach { lay: 5, splice: 3 }

pub fn Tells.new() -> Tells { Tells { held: [], collected: Set() } }

pub fn Tells.note(edit self, sighting: Sighting) {
  claim every figure: Figure {
    @collected.has(figure) == match sighting {
      :took(face) if face.figure == figure => true
      :drew(some(face)) | :discarded(face) if face.figure == figure => false
      else => (old @collected).has(figure)
    }
  }

  match sighting {
    :drew(passed_over) => if passed_over is some(face) { _ = @collected.swap_remove(face.figure) }
    :took(face) => {
      @held.push(face)
      @collected.add(face.figure)
    }
    :played(gone) => @held = less(@held, gone)
    // A card that looks like one that was seen before may be that same card.
    :showed(shown) => @held.append(less(shown, @held))
    :discarded(face) => {
      @held = less(@held, [face])
      _ = @collected.swap_remove(face.figure)
    }
  }
}

pub fn Tells.need(self, face: Face, melds: [Meld]) -> Need {
  claim result == :completes_play or (result == :collects_figure) == @collected.has(face.figure)

  hand = (@held + [face]).map(each => each.first_copy())
  plays = search.plays(hand, :human, melds, human_reach)
  if plays.any(play => play.from_hand.has(face.first_copy())) { return :completes_play }
  if @collected.has(face.figure) { :collects_figure } else { :unknown }
}
