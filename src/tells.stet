// What the human seems to need, judging only by what they've done in the open.
import bytes { Bytes }
import ./cards { Face, less }
import ./figures { Figure }
import ./game { Meld }
import ./prospects
import ./sightings { Ending, Sighting }
import ./splices

pub type Need =
  | unknown
  | collects_figure
  | completes_play(cards: Size)  // from the hand, in the smallest such play
  | named_ending

// This sorts from the safest discard to the most dangerous.
pub fn Need.rank(self) -> (Int, Int) {
  match self {
    :unknown => (0, 0)
    :collects_figure => (1, 0)
    :completes_play(size) => (2, -size)
    :named_ending => (3, 0)
  }
}

pub type Tells {
  // Cards that were seen in the human's hand. One is forgotten when any card like it leaves.
  pub readonly held: List<Face>,
  // Figures that they picked up, and haven't since discarded or passed over.
  collected: Set<Figure>,
  // The ending that was named for their latest rejected meld, while that meld could still be made.
  pub readonly ending: Ending?,
  // What `ending` was before each lay that they could take back, with the latest last. A lay from
  // before their latest rejected meld isn't here, since taking it back leaves that meld's ending.
  pub readonly earlier_endings: List<Ending?> = [],
}

pub Tells is Bytes

pub fn Tells.new() -> Tells { Tells { held: [], collected: Set(), ending: none } }

pub spec fn Tells.is_blank(self) -> Bool {
  @held.is_empty() and @collected.is_empty() and @ending is none and @earlier_endings.is_empty()
}

// Two memories differ in nothing but that one of them has no ending.
pub spec fn Tells.only_one_has_ending(self, other: Tells) -> Bool {
  (@ending is none or other.ending is none)
    and identical(Tells { ..self, ending: none }, Tells { ..other, ending: none })
}

pub fn Tells.note(edit self, sighting: Sighting) {
  claim every figure: Figure {
    @collected.has(figure) == match sighting {
      :took(face) if face.figure == figure => true
      :drew(some(face)) | :discarded(face) if face.figure == figure => false
      else => (old @collected).has(figure)
    }
  }

  match sighting {
    :laid(gone) => return @note_lay(gone)
    :took_back(returned) => return @note_take_back(returned)
    :drew(passed_over) => if passed_over is some(face) { _ = @collected.swap_remove(face.figure) }
    :took(face) => {
      @held.push(face)
      @collected.add(face.figure)
    }
    :stole(gone, dance) => {
      @forget(gone)

      // The dance was the computer's, so it can't change until the human steals it.
      if @ending is some(ending) and ending.dance == dance { @ending = none }
    }
    :showed(shown, ending) => {
      // A card that looks like one that was seen before may be that same card.
      @held.append(less(shown, @held))
      @ending = ending
    }
    :discarded(face) => {
      @forget([face])
      _ = @collected.swap_remove(face.figure)
    }
  }

  // After anything but a lay or an undo, the earlier lays stand, or their endings are out of date.
  @earlier_endings.clear()
}

fn Tells.note_lay(edit self, gone: [Face]) {
  // This comes first, since forgetting the cards can make the ending lapse.
  @earlier_endings.push(@ending)
  @forget(gone)
}

fn Tells.note_take_back(edit self, returned: [Face]) {
  @held.extend(returned)
  if @earlier_endings.pop() is some(earlier) { @ending = earlier }
}

fn Tells.forget(edit self, gone: [Face]) {
  claim if old @ending is some(had) {
    has_lapsed = any face: Face { had.put_in.count_of(face) > 0 and gone.count_of(face) > 0 }
    @ending == if has_lapsed { none } else { had }
  }

  @held = less(@held, gone)
  if @ending is some(ending) and gone.any(face => ending.put_in.has(face)) { @ending = none }
}

pub fn Tells.need(self, face: Face, melds: [Meld]) -> Need {
  claim (result == :named_ending) == (@ending is some(ending) and ending.face == face)
  claim result is :named_ending | :completes_play(_)
    or (result == :collects_figure) == @collected.has(face.figure)

  if @ending?.face == face { return :named_ending }

  seen = @held.map(each => each.first_copy())
  open = melds.filter(meld => meld.owner == :computer and not splices.is_finished(meld.dance))
  if prospects.smallest_play(face.first_copy(), seen, open.map(meld => meld.dance)) is some(size) {
    return :completes_play(size)
  }

  if @collected.has(face.figure) { :collects_figure } else { :unknown }
}
