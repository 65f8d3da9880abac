// What the human seems to need, judging only by what they've done in the open.
import ./cards { Face, less }
import ./figures { Figure }
import ./game { Meld }
import ./search { Reach }
import ./sightings { Sighting }

// From the safest discard to the most dangerous.
pub type Need = unknown | collects_figure | completes_play

pub type Tells {
  // Cards that were seen in the human's hand. One is forgotten when any card like it leaves.
  pub readonly held: List<Face>,
  // Figures that they picked up, and haven't since discarded or passed over.
  collected: Set<Figure>,
}

pub fn Tells.new() -> Tells { Tells { held: [], collected: Set() } }

pub fn Tells.note(edit self, sighting: Sighting) {
  claim every figure: Figure {
    @collected.has(figure) == match sighting {
      :took(face) if face.figure == figure => true
      :drew(some(face)) | :discarded(face) if face.figure == figure => false
      else => (old @collected).has(figure)
    }
  }

  match sighting {
    :drew(passed_over) => if passed_over is some(face) { _ = @collected.swap_remove(face.figure) }
    :took(face) => {
      @held.push(face)
      @collected.add(face.figure)
    }
    :played(gone) => @held = less(@held, gone)
    // A card that looks like one that was seen before may be that same card.
    :showed(shown) => @held.append(less(shown, @held))
    :discarded(face) => {
      @held = less(@held, [face])
      _ = @collected.swap_remove(face.figure)
    }
  }
}

pub fn Tells.need(self, face: Face, melds: [Meld]) -> Need {
  claim result == :completes_play or (result == :collects_figure) == @collected.has(face.figure)

  // Lays come first, since long splices are slow to search, and a large hand usually has a lay.
  if @could_play(face, []) or @could_play(face, melds) { return :completes_play }
  if @collected.has(face.figure) { :collects_figure } else { :unknown }
}

// Whether a card makes a lay, or a splice into one of `melds`, with cards that were seen.
fn Tells.could_play(self, face: Face, melds: [Meld]) -> Bool {
  hand = (@held + [face]).map(each => each.first_copy())
  plays = search.plays(hand, :human, melds, Reach { lay: hand.size, splice: hand.size })
  plays.any(play => play.from_hand.has(face.first_copy()))
}
