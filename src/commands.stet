// Reads what the player types. Letters name cards in the hand, and numbers name dances and gaps.
import ./cards { Card }
import ./game { Move, View }

// Only a match has a score sheet and a next deal. The rest is for the deal that's on the table.
pub type Command = for_deal(DealCommand) | score | next

pub type DealCommand =
  | move(Move)
  | rehearse(List<Card>)
  | rehearse_splice(meld: Size, woven: List<Card>)
  | hint
  | look
  | help
  | rules
  | quit

pub table Mistake | message: Str {
  unknown_command | "I don't know that command. Type help for a list."
  no_cards        | "Name the cards in the order to dance them, as in: lay c a f"
  no_such_card    | "Name each card by its letter in your hand."
  repeated_card   | "A card can only be danced once."
  not_one_card    | "Name one card, as in: discard c"
  no_such_dance   | "Begin with the number of a dance on the table, as in: splice 1 c0 f1"
  no_such_gap     | "Follow each card's letter with a gap of that dance, as in: splice 1 c0 f1"
}

pub fn parse(line: Str, view: View) -> Command {
  plain = line.lower_ascii().replace(",", " ")
  words = plain.words().list()
  match words {
    ["score"] => :score
    ["next" | "n"] => :next
    else => :for_deal(parse_for_deal(words, view))
  }
}

fn parse_for_deal(words: [Str], view: View) -> DealCommand {
  match words {
    [] | ["look"] => :look
    ["draw" | "d"] => :move(:draw)
    ["take" | "t"] => :move(:pick_up)
    ["lay" | "l" | "meld", ..] => :move(:lay(parse_run(words[1..], view.hand)))
    ["undo" | "u"] => :move(:take_back)
    ["splice" | "s", ..] => {
      (at, woven) = parse_splice(words[1..], view)
      :move(:splice(at, woven))
    }
    ["discard" | "x", ..] => {
      [_, name] = words else fail Mistake.not_one_card
      [letter] = name.bytes else fail Mistake.not_one_card
      :move(:discard(card_named(letter, view.hand)))
    }
    ["try", ..] => parse_rehearsal(words[1..], view)
    ["hint"] => :hint
    ["help" | "?"] => :help
    ["rules"] => :rules
    ["quit" | "q"] => :quit
    else => fail Mistake.unknown_command
  }
}

// Before the draw, the top discard can be tried too, by the letter that it would get.
fn parse_rehearsal(words: [Str], take view: View) -> DealCommand {
  if view.phase == :drawing and view.top_discard is some(card) { view.hand.push(card) }

  if words.first() is some(first) and first[0].is_digit() {
    (at, woven) = parse_splice(words, view)
    return :rehearse_splice(at, woven)
  }

  :rehearse(parse_run(words, view.hand))
}

fn card_named(letter: u8, hand: [Card]) -> Card {
  hand.get(Int(letter) - Int('a')) else fail Mistake.no_such_card
}

// Reads "c a f", or "caf".
fn parse_run(words: [Str], hand: [Card]) -> List<Card> {
  if words.is_empty() { fail Mistake.no_cards }
  run = words.join("").bytes.map(letter => card_named(letter, hand))
  refuse_repeats(run)
  run
}

// Reads "1 c0 f1", and returns the dance's position and the whole new run. Gap n follows the
// dance's nth figure, and cards that share a gap go in the order that they're typed.
fn parse_splice(words: [Str], view: View) -> (Size, List<Card>) {
  number = words.first()?.to_int() else fail Mistake.no_such_dance
  if not (1 <= number <= view.melds.size) { fail Mistake.no_such_dance }
  if words.size == 1 { fail Mistake.no_such_gap }

  base = view.melds[number - 1].dance.cards
  var gaps = List.filled(base.size + 1, List<Card>())
  for word in words[1..] {
    card = card_named(word[0], view.hand)
    position = word.bytes[1..].to_int() else fail Mistake.no_such_gap
    edit gap = gaps.get(position) else fail Mistake.no_such_gap
    gap.push(card)
  }

  var woven = copy gaps[0]
  for at, card in base { woven += [card] + gaps[at + 1] }
  refuse_repeats(woven)
  (number - 1, woven)
}

fn refuse_repeats(run: [Card]) {
  if Set.of(run).size < run.size { fail Mistake.repeated_card }
}
