// A match of several deals, as a conversation. A single game is a match of one deal, which never
// mentions that it's a match.
import bytes { Bytes }
import ./commands { Command, Mistake }
import ./computer { Level }
import ./game { Player, View }
import ./scores { Score }
import ./session { Session }

pub type DealCount = Int where 1 <= it <= 12

// Each deal takes the seed after the last one's.
pub fn has_enough_seeds(seed: Int, deals: DealCount) -> Bool {
  seed <= Int.max_value() - (deals - 1)
}

// A deal stays on the table once it's finished, and only joins `earlier` when the next is dealt.
pub type Match {
  pub readonly seed: Int,
  pub readonly deals: DealCount,
  earlier: List<Score>,
  deal: Session,
}
  claim has_enough_seeds(@seed, @deals) and @earlier.size < @deals
  claim @deal.is_back_with_human()

pub Match is Bytes { is_saved = true }

pub fn Match.new(seed: Int, level: Level, deals: DealCount) -> Match {
  proved require has_enough_seeds(seed, deals)

  Match { seed, deals, earlier: [], deal: Session(seed, level) }
}

pub fn Match.level(self) -> Level { @deal.level() }

pub fn Match.view(self) -> View { @deal.view() }

pub fn Match.is_over(self) -> Bool { @deal.is_finished() and @earlier.size + 1 == @deals }

// What the player is shown on sitting down.
pub fn Match.opening(self) -> List<Text> {
  if @deals == 1 { @deal.look() } else { [@heading()] + @deal.look() + @closing_lines() }
}

pub data Reply { lines: List<Text>, has_quit: Bool = false }

// This is the only place where a typed line is read.
pub fn Match.respond(edit self, line: Str) -> Reply {
  proved require not @is_over()
  claim @seed == old @seed and @deals == old @deals and @level() == (old self).level()

  // No deal is scored until it's finished. Then it stays as it is until it's scored, once.
  claim if not (old @deal).is_finished() { @earlier == old @earlier }
  claim if (old @deal).is_finished() { identical(self, old self) or @follows(old self) }

  // A deal that's under way only changes by obeying the command that's read, once. So it changes as
  // a single game would, and a slip of typing changes nothing.
  claim Session.obey.calls.size <= 1
  claim before Session.obey(deal, obeyed) {
    identical(deal, old @deal)
      and commands.parse(line, (old self).view()) returns :for_deal(typed)
      and obeyed == typed
  }

  claim every Session.obey(deal, _) returned _ { identical(@deal, deal) }
  claim if not (old @deal).is_finished() and Session.obey never called {
    identical(self, old self) and not (commands.parse(line, (old self).view()) returns :for_deal(_))
  }

  command = commands.parse(line, @view()) catch mistake {
    is_too_late = @deal.is_finished() and mistake != :unknown_command
    return Reply { lines: [if is_too_late { deal_is_over } else { mistake.message }] }
  }

  Reply { lines: @obey(command), has_quit: command == :for_deal(:quit) }
}

fn Match.obey(edit self, command: Command) -> List<Text> {
  proved require not @is_over()

  if @deals == 1 {
    :for_deal(wanted) = command else return [Mistake.unknown_command.message]
    return @deal.obey(wanted)
  }

  match command {
    :for_deal(wanted) => match wanted {
      :move(_) | :rehearse(_) | :rehearse_splice(_, _) | :hint if @deal.is_finished() => [
        deal_is_over,
      ]
      :move(_) | :look => @deal.obey(wanted) + @closing_lines()
      :rehearse(_) | :rehearse_splice(_, _) | :hint | :help | :rules => @deal.obey(wanted)
      :quit => @deal.obey(wanted) + @sheet()
    }
    :score => @sheet()
    :next => if @deal.is_finished() { @next_deal() } else { ["Finish this deal first."] }
  }
}

// The deal that was on the table is on the sheet with its bars, and a fresh one is under way.
spec fn Match.follows(self, before: Match) -> Bool {
  before.is_scored_in(@earlier) and not @deal.is_finished() and @deal.remembers_nothing()
}

// The sheet has the earlier deals, and then the bars of the one on the table.
spec fn Match.is_scored_in(self, sheet: [Score]) -> Bool {
  sheet.last() is some(score)
    and sheet == @earlier + [score]
    and score.human == @deal.bars(:human)
    and score.computer == @deal.bars(:computer)
}

const deal_is_over = "This deal is over. Type next."

fn Match.next_deal(edit self) -> List<Text> {
  proved require @deal.is_finished() and @earlier.size + 1 < @deals
  claim @follows(old self)

  // Deal K has seed S+K-1, and the human leads the odd ones.
  claim before Session.new(seed, _, first) {
    number = (old @earlier).size + 2
    seed == old @seed + number - 1 and (first == :human) == (number % 2 == 1)
  }

  earlier = @finished()
  var deal = Session(@seed + earlier.size, @level(), leader(earlier.size + 1))
  first_turn = deal.computer_turn()
  (@earlier, @deal) = (earlier, deal)
  [@heading()] + first_turn + @deal.look()
}

fn leader(deal_number: Int) -> Player {
  if deal_number % 2 == 1 { :human } else { :computer }
}

fn Match.finished(self) -> List<Score> {
  claim if @deal.is_finished() { @is_scored_in(result) } else { result == @earlier }

  if @deal.is_finished() { @earlier + [Score.of(@view())] } else { @earlier }
}

fn Match.heading(self) -> Text {
  number = @earlier.size + 1
  who = if leader(number) == :human { "You lead." } else { "The {@level().title} leads." }
  "Deal {number} of {@deals}. {who}"
}

fn Match.sheet(self) -> List<Text> { scores.sheet(@finished(), @deals, @level().title) }

// What follows the final table of a deal.
fn Match.closing_lines(self) -> List<Text> {
  if not @deal.is_finished() { return [] }
  if not @is_over() { return @sheet() + ["next or quit?"] }
  @sheet() + [scores.verdict(@finished(), @level().title)]
}
