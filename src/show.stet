// Draws cards, runs and the table as lines of text.
import ./cards { Card, Face }
import ./dances { hops_per_bar }
import ./figures { Formation, home }
import ./game { Meld, View }
import ./splices

const line_width = 80
const panel_width = 20

// A picture of the set, under a caption. It has a mark for each place.
type Panel { caption: Text, marks: List<Text> }

fn side_by_side(panels: [Panel]) -> List<Text> {
  var lines = List<Text>()
  for row in panels.chunks(line_width / panel_width) {
    lines.push(columns(row.map(panel => panel.caption)))
    for side in 0..2 {
      lines.push(
        columns(row.map(panel => "  " + [0, 2, 4].map(at => panel.marks[at + side]).join(" ")))
      )
    }
  }

  lines
}

fn columns(cells: [Text]) -> Text {
  "  {cells.map(cell => cell.pad_end(panel_width)).join("").trim_end()}"
}

// Joins pieces with spaces, and continues on an indented line when one doesn't fit.
fn wrap(start: Str, pieces: [Text], indent: Size) -> List<Text> {
  var lines = List<Text>(), line = "{start}"
  for piece in pieces {
    if line.size + 1 + piece.size > line_width {
      lines.push(replace(edit line, " ".repeat(indent)))
    }

    line.add(" {piece}")
  }

  lines + [line]
}

fn titles(run: [Card]) -> List<Text> {
  List.filled_by(run.size, at => run[at].title() + if at + 1 < run.size { "," } else { "" })
}

pub fn announcement(start: Str, run: [Card]) -> List<Text> { wrap(start, titles(run), 3) }

// The letter that names a position in the hand.
pub fn letter(at: Size) -> Char { Char(u8(at) + 'a') }

// A card shows where it takes the dancers from home, with a dot for each who stays put.
fn picture(card: Card) -> List<Text> {
  after = card.figure.rearrange(home)
  List.filled_by(6, at => if after[at] == home[at] { "." } else { "{after[at]}" })
}

pub fn hand(held: [Card]) -> List<Text> {
  panels = List.filled_by(held.size, at => Panel {
    caption: "{letter(at)} {held[at].title()}",
    marks: picture(held[at]),
  })

  ["Your hand:"] + side_by_side(panels)
}

// The dances on the table. `rival` is the computer's name.
pub fn melds(laid: [Meld], rival: Str) -> List<Text> {
  if laid.is_empty() { return [] }

  var lines: List<Text> = ["Dances:"]
  for at, meld in laid {
    owner = if meld.owner == :human { "You" } else { rival }
    bars = meld.dance.bars().with_noun("bar")
    start = "{"{at + 1}".pad_start(3)} {owner.pad_end(rival.size)} {bars.pad_end(7)}"
    lines.append(wrap(start, meld_pieces(meld), start.size))
  }

  lines
}

// A dance that the human could steal has its gaps numbered.
fn meld_pieces(meld: Meld) -> List<Text> {
  if splices.is_finished(meld.dance) { return ["finished"] }

  run = meld.dance.cards
  if splices.is_safe(meld.dance) { return titles(run) + ["(safe)"] }
  if meld.owner == :human { return titles(run) }
  ["(0)"] + List.filled_by(run.size, at => "{run[at].title()} ({at + 1})")
}

pub fn score(view: View, rival: Str) -> Text {
  "You have {view.score(:human).with_noun("bar")} and the {rival} has {view.score(:computer)}."
}

// Performs a run a figure at a time, says how it ends, and suggests `ending` as one more card.
pub fn rehearsal(run: [Card], ending: Face? = none) -> List<Text> {
  var panels: List<Panel> = [standing("From home", home)]
  for at, card in run {
    panels.push(standing("> {card.title()}", dances.perform(run[..at + 1])))
  }

  var lines = side_by_side(panels) + strays(run) + [timing(dances.hops(run))]
  if ending is some(last) {
    lines.push("Ending with {last.first_copy().title()} would bring them home on the bar.")
  }

  lines
}

fn standing(caption: Str, formation: Formation) -> Panel {
  Panel { caption, marks: formation.map(dancer => "{dancer}") }
}

fn strays(run: [Card]) -> List<Text> {
  lost = dances.strays(run)
  if lost.is_empty() { return ["All six are home."] }
  lost.map(stray => "Dancer {stray.dancer} is stranded in place {stray.place}.")
}

fn timing(hops: Int) -> Text {
  over = hops % hops_per_bar
  if over == 0 {
    return "It takes {hops} hops, which fill {(hops / hops_per_bar).with_noun("bar")}."
  }

  "It takes {hops.with_noun("hop")}, and stops {hops_per_bar - over} short of a whole bar."
}
