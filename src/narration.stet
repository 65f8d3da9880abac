// Tells the player what has happened, and what they can do next. `rival` is the computer's name.
import ./cards { Card }
import ./dances { Dance, NotADance }
import ./endings
import ./game { Meld, Move, Player, Refusal, View }
import ./show
import ./splices { BadSplice }

// `before` and `after` are the human's views.
pub fn move(mover: Player, made: Move, before: View, after: View, rival: Str) -> List<Text> {
  (who, s) = if mover == :human { ("You", "") } else { ("The {rival}", "s") }
  match made {
    :draw if mover == :human => ["You draw {after.hand[after.hand.size - 1].title()}."]
    :draw => ["{who} draws from the stock."]
    :pick_up => {
      card = before.top_discard else panic("a card was picked up")
      ["{who} take{s} {card.title()}."]
    }
    :lay(run) => {
      bars = after.melds[before.melds.size].dance.bars().with_noun("bar")
      show.announcement("{who} dance{s} them home in {bars}:", run)
    }
    :take_back => {
      run = before.melds[after.melds.size].dance.cards
      show.announcement("{who} take{s} back dance {before.melds.size}:", run)
    }
    :splice(at, woven) => {
      bars = after.melds[at].dance.bars()
      show.announcement("{who} steal{s} dance {at + 1}! It's now {bars} bars:", woven)
    }
    :discard(card) => ["{who} discard{s} {card.title()}."]
  }
}

pub fn whole_table(view: View, rival: Str) -> List<Text> {
  is_over = view.phase == :over
  heading = if is_over { "The music stops." } else { "Your turn." }
  last_lines = if is_over { [verdict(view, rival)] } else { hand_and_prompt(view) }
  ["", "=== {heading} {show.score(view, rival)} ==="] + show.melds(view.melds, rival) + last_lines
}

fn verdict(view: View, rival: Str) -> Text {
  lead = view.score(:human) - view.score(:computer)
  if lead == 0 { return "It's a tie." }

  margin = lead.abs().with_noun("bar")
  if lead > 0 { "You win by {margin}!" } else { "The {rival} wins by {margin}." }
}

pub fn hand_and_prompt(view: View) -> List<Text> {
  var lines = show.hand(view.hand)
  if view.stock_size == 0 {
    lines.push("The stock is empty, so this is the last turn.")
  } else if view.could_be_last_turn() {
    lines.push("The music is ending. This could be your last turn.")
  }

  lines + [prompt(view)]
}

fn prompt(view: View) -> Text {
  if view.phase == :playing { return "lay, splice, try, hint or discard?" }

  draw = "draw ({view.stock_size} in the stock)"
  if view.top_discard is some(card) { "{draw} or take ({card.title()})?" } else { "{draw}?" }
}

// `run` is the whole run of a meld that wasn't a dance.
pub fn rejection(made: Move, run: [Card], view: View, rival: Str) -> List<Text> {
  ["That's not a dance. You take your cards back, but the {rival} saw them."]
    + if made is :splice(at, _) {
      splice_rehearsal(view.melds[at], run)
    } else {
      lay_rehearsal(run)
    }
}

pub fn lay_rehearsal(run: [Card]) -> List<Text> { show.rehearsal(run, endings.of_lay(run)) }

pub fn splice_rehearsal(meld: Meld, woven: [Card]) -> List<Text> {
  if meld.owner == :human { return show.rehearsal(woven) + [refusal(:own_dance)] }

  ending = if splices.is_finished(meld.dance) { none } else { endings.of_splice(meld.dance, woven) }
  var lines = show.rehearsal(woven, ending)
  _ = splices.splice(meld.dance, woven) catch e {
    match e {
      BadSplice(problem) => lines.push(bad_splice(problem))
      NotADance(_) => {}  // The rehearsal has shown why.
    }
  }

  lines + safety_note(meld.dance)
}

// The reply to a splice into one of the rival's dances, which broke a rule of splicing.
pub fn refused_splice(problem: BadSplice, dance: Dance) -> List<Text> {
  ["{bad_splice(problem)}"] + safety_note(dance)
}

fn safety_note(dance: Dance) -> List<Text> {
  if splices.is_safe(dance) { ["A dance of only Half Rounds can't be stolen."] } else { [] }
}

pub table refusal(reason: Refusal) -> Str {
  :game_over     => "The game is over."
  :draw_first    => "First draw, or take the discard."
  :already_drawn => "You've drawn already. Discard to end your turn."
  :no_discard    => "There's no discard to take."
  :not_in_hand   => "You don't hold those cards."
  :no_such_dance => "There's no such dance."
  :own_dance     => "That dance is yours already."
  :no_lay        => "There's no lay to take back."
}

pub table bad_splice(problem: BadSplice) -> Str {
  :finished         => "That dance is finished, and can't be stolen."
  :figures_changed  => "A splice has to keep the dance's figures in order."
  :nothing_added    => "A splice has to add some figures."
  :dance_of_its_own => "Those cards are a dance by themselves, so they can't steal. You can lay them."
}
