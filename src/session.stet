// One deal as a conversation: each line from the player gets some lines in reply.
part fair_play, undo_proofs

import ./cards { Card, Face, copies, faces, less }
import ./commands { Mistake }
import ./computer { Computer, Level, is_withholding }
import ./dances { NotADance }
import ./endings
import ./game { Game, Meld, Move, Player, Refusal, View, hops_for, spent }
import ./help
import ./hints
import ./narration
import ./show
import ./sightings { Ending }
import ./splices { BadSplice }
import ./tells { Tells }

pub type Session { game: Game, computer: Computer }
  // The human really holds each card that the computer remembers.
  claim every face: Face {
    @computer.tells.held.count_of(face) <= copies(@game.hand(:human), face)
  }

pub Session is StandIn {
  fn stand_in(self) -> (Game, Computer) { (@game, @computer) }

  fn from_stand_in(take saved: (Game, Computer)) -> Session? {
    (game, computer) = take saved
    not_held = less(computer.tells.held, faces(game.view(:human).hand))
    if not_held.is_empty() { Session { game, computer } } else { none }
  }
}

spec fn Session.remembered(self, face: Face) -> Int { @computer.tells.held.count_of(face) }

// Between lines it's never the computer's move, so what's typed can't play the computer's cards.
pub spec fn Session.is_back_with_human(self) -> Bool {
  @game.turn == :human or @game.phase == :over
}

pub spec fn Session.bars(self, player: Player) -> Int {
  @game.melds.sum(meld => hops_for(player, meld)) / 4
}

pub spec fn Session.remembers_nothing(self) -> Bool { @computer.tells.is_blank() }

// If the computer leads, call `computer_turn` before the human types anything.
pub fn Session.new(seed: Int, level: Level, leader: Player = :human) -> Session {
  claim result.remembers_nothing() and result.level() == level
  claim result.game.turn == leader and result.game.outlasts_computers_turn()

  Session { game: Game.deal(seed, leader), computer: Computer(level) }
}

pub fn Session.is_finished(self) -> Bool { @game.phase == :over }

pub fn Session.level(self) -> Level { @computer.level }

pub fn Session.look(self) -> List<Text> { narration.whole_table(@view(), @rival()) }

pub fn Session.respond(edit self, line: Str) -> List<Text> {
  proved require @is_back_with_human()
  claim @is_back_with_human()
  claim @level() == (old self).level()
  claim if (old self).is_finished() { identical(self, old self) }

  // Each line is obeyed once, and nothing else changes the game.
  claim Session.obey.calls.size == 1
  claim before Session.obey(session, obeyed) { identical(session, old self) and obeyed == line }
  claim every Session.obey(session, _) returned _ { identical(self, session) }

  // The game and the memory are never reset, and only change by way of these two functions.
  claim never uses Game.deal
  claim never uses Tells.new
  claim never uses Tells.note except [Session.play_watched]
  claim never uses Game.play except [Session.play_watched, Session.computer_move]

  @obey(line) catch e {
    match e {
      Mistake(mistake) => [mistake.message]
      Refusal(refusal) => [narration.refusal(refusal)]
    }
  }
}

fn Session.obey(edit self, line: Str) -> List<Text> {
  proved require @is_back_with_human()
  claim @is_back_with_human()
  claim @level() == (old self).level()
  claim if (old self).is_finished() { identical(self, old self) }
  claim if fails or Session.play_watched failed _ { identical(@game, old @game) }

  // The move that's read is put to the rules, once, in the game as it stood.
  claim if commands.parse(line, (old self).view()) returns :move(move) {
    Session.play_watched.calls.size == 1 and Session.play_watched(move: move) called
  }

  claim before Session.play_watched(session, _) { identical(session, old self) }

  // Until the turn passes, the game stays as that move left it.
  claim every Session.play_watched(session, _) returned _ {
    session.game.turn == :computer or identical(self, session)
  }

  // Rehearsals, hints and slips of typing change nothing, and the computer doesn't see them.
  claim if not (commands.parse(line, (old self).view()) returns :move(_)) {
    identical(@game, old @game) and identical(@computer, old @computer)
  }

  match commands.parse(line, @view()) {
    :move(move) => @human_move(move)
    :rehearse(run) => narration.lay_rehearsal(run)
    :rehearse_splice(at, woven) => narration.splice_rehearsal(@game.melds[at], woven)
    :hint => [hints.hint(@view())]
    :look => @look()
    :score | :next => fail Mistake.unknown_command  // Only a match has these.
    :help => [help.commands]
    :rules => [help.rules()]
    :quit => ["You hang up your bells. {show.score(@view(), @rival())}"]
  }
}

fn Session.human_move(edit self, move: Move) -> List<Text> {
  proved require @is_back_with_human()
  claim @is_back_with_human()

  // A turn that starts with no warning isn't the last, whatever either player does.
  claim if succeeds and not (old self).view().could_be_last_turn() {
    @game.phase == :drawing or (@game.phase == :playing and not @view().could_be_last_turn())
  }

  before = @view()
  @play_watched(move) catch e {
    match e {
      NotADance(rejected) => return narration.rejection(move, rejected.run, before, @rival())
      BadSplice(problem) => {
        :splice(at, _) = move else panic("it was a splice")
        return narration.refused_splice(problem, before.melds[at].dance)
      }
      Refusal(refusal) => fail refusal
    }
  }

  var lines = narration.move(:human, move, before, @view(), @rival())
  if @game.turn == :human { return lines + narration.hand_and_prompt(@view()) }

  lines.append(@computer_turn())
  lines + @look()
}

// Makes the human's move while the computer looks on.
fn Session.play_watched(edit self, move: Move) {
  proved require @is_back_with_human()

  // The rules alone decide whether the move is made, and what it does.
  claim Game.play.calls.size == 1 and succeeds == Game.play returned _
  claim before Game.play(played, made) { identical(played, old @game) and made == move }
  claim every Game.play(played, _) returned _ { identical(@game, played) }

  // It remembers a card that's taken or taken back, and forgets one for each like it that leaves
  // the hand.
  claim if succeeds {
    every face: Face {
      taken = move is :pick_up and (old @game).top_discard() is some(top) and top.face() == face
      gone = copies(spent(move, old @game.melds), face)
      back = copies(taken_back(move, old @game.melds), face)
      @remembered(face) == max((old self).remembered(face) - gone, 0) + Int(taken) + back
    }
  }

  // It remembers a rejected meld's cards, but doesn't count one twice.
  claim if fails NotADance { .. } {
    every face: Face {
      @remembered(face)
        == max((old self).remembered(face), copies(spent(move, old @game.melds), face))
    }
  }

  // It remembers the ending of the latest rejected meld, with what that ending depends on.
  claim if fails NotADance { .. } and move is :lay(run) {
    @computer.tells.ending?.face == endings.of_lay(run)
  }

  claim if fails NotADance { .. } and move is :splice(at, woven) {
    @computer.tells.ending?.face == endings.of_splice(@game.melds[at].dance, woven)
  }

  claim if fails NotADance { .. } and @computer.tells.ending is some(ending) {
    belongs_to(ending, move, @game.melds)
  }

  // An accepted move only makes the ending lapse if it spends a card like one of that meld's, or
  // steals the dance that the meld was for.
  claim if succeeds and move != :take_back {
    had = old @computer.tells.ending
    has_lapsed = had is some(ending) and makes_lapse(move, old @game.melds, ending)
    @computer.tells.ending == if has_lapsed { none } else { had }
  }

  // Taking back a lay restores the ending from before it, unless a meld has been rejected since.
  claim if succeeds { tracks_endings(move, old @computer.tells, @computer.tells) }
  claim if fails NotADance { .. } { @computer.tells.earlier_endings.is_empty() }

  // A move that's refused for any other reason was never shown.
  claim if fails and not (fails NotADance { .. }) { identical(@computer, old @computer) }

  before = @game.view(:computer)
  @game.play(move) catch NotADance(rejected) {
    @computer.tells.note(sightings.rejected(move, before))
    fail rejected
  }

  @computer.tells.note(sightings.accepted(move, before))
}

spec fn taken_back(move: Move, melds: [Meld]) -> [Card] {
  if move is :take_back and melds.last() is some(meld) { meld.dance.cards } else { [] }
}

spec fn belongs_to(ending: Ending, move: Move, melds: [Meld]) -> Bool {
  every face: Face {
    ending.put_in.count_of(face) == copies(spent(move, melds), face)
  } and if move is :splice(at, _) { ending.dance == at } else { ending.dance is none }
}

spec fn makes_lapse(move: Move, melds: [Meld], ending: Ending) -> Bool {
  (move is :splice(at, _) and ending.dance == at) or any face: Face {
    ending.put_in.count_of(face) > 0 and copies(spent(move, melds), face) > 0
  }
}

spec fn tracks_endings(move: Move, before: Tells, after: Tells) -> Bool {
  match move {
    :lay(_) => after.earlier_endings == before.earlier_endings + [before.ending]
    :take_back if before.earlier_endings.is_empty() =>
      after.ending == before.ending and after.earlier_endings.is_empty()
    :take_back => before.earlier_endings == after.earlier_endings + [after.ending]
    :draw | :pick_up | :splice(_, _) | :discard(_) => after.earlier_endings.is_empty()
  }
}

// Plays and tells the computer's turn, if it's the one to move.
pub fn Session.computer_turn(edit self) -> List<Text> {
  claim @is_back_with_human()
  claim if (old @game).outlasts_computers_turn() { @game.phase == :drawing }
  claim identical(@computer, old @computer)

  spec was_deep = @game.outlasts_computers_turn()
  var lines = List<Text>()
  while @game.turn == :computer and @game.phase != :over {
    invariant if was_deep { @game.outlasts_computers_turn() }

    lines.append(@computer_move())
  }

  lines
}

fn Session.computer_move(edit self) -> List<Text> {
  proved require @game.turn == :computer
  claim before Game.play(_, made) { made == (old @computer).choose((old @game).view(:computer)) }
  claim identical(@computer, old @computer)

  before = @view()
  view = @game.view(:computer)
  move = @computer.choose(view)
  @game.play(move) catch _ { panic("the computer only chooses legal moves") }

  var lines = narration.move(:computer, move, before, @view(), @rival())
  if move is :discard(thrown) and is_withholding(thrown, view.hand) {
    lines.insert(0, "The {@rival()} eyes you, and holds a card back.")
  }

  lines
}

// The narration is only given this view, so it can't show the computer's hand.
pub fn Session.view(self) -> View { @game.view(:human) }

fn Session.rival(self) -> Str { @computer.level.title }
