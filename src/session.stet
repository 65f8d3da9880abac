// One deal as a conversation: each command from the player gets some lines in reply.
part session/fair_play_proof, session/undo_proofs, session/watching

import ./cards { Card, Face, copies, faces, less }
import ./commands { DealCommand }
import ./computer { Computer, Level, is_withholding }
import ./dances { NotADance }
import ./endings
import ./game { Game, Meld, Move, Player, Refusal, View, hops_for, spent }
import ./help
import ./hints
import ./narration
import ./show
import ./sightings { Ending }
import ./splices { BadSplice }
import ./tells { Tells }

pub type Session { game: Game, computer: Computer }
  // The human really holds each card that the computer remembers.
  claim every face: Face {
    @computer.tells.held.count_of(face) <= copies(@game.hand(:human), face)
  }

pub Session is StandIn {
  fn stand_in(self) -> (Game, Computer) { (@game, @computer) }

  fn from_stand_in(take saved: (Game, Computer)) -> Session? {
    (game, computer) = take saved
    not_held = less(computer.tells.held, faces(game.view(:human).hand))
    if not_held.is_empty() { Session { game, computer } } else { none }
  }
}

// Between lines it's never the computer's move, so what's typed can't play the computer's cards.
pub spec fn Session.is_back_with_human(self) -> Bool {
  @game.turn == :human or @game.phase == :over
}

pub spec fn Session.bars(self, player: Player) -> Int {
  @game.melds.sum(meld => hops_for(player, meld)) / 4
}

pub spec fn Session.remembers_nothing(self) -> Bool { @computer.tells.is_blank() }

// If the computer leads, call `computer_turn` before the human types anything.
pub fn Session.new(seed: Int, level: Level, leader: Player = :human) -> Session {
  claim result.remembers_nothing() and result.level() == level
  claim result.game.turn == leader and result.game.outlasts_computers_turn()

  Session { game: Game.deal(seed, leader), computer: Computer(level) }
}

pub fn Session.is_finished(self) -> Bool { @game.phase == :over }

pub fn Session.level(self) -> Level { @computer.level }

pub fn Session.look(self) -> List<Text> { narration.whole_table(@view(), @rival()) }

pub fn Session.obey(edit self, command: DealCommand) -> List<Text> {
  proved require @is_back_with_human()
  claim @is_back_with_human()
  claim @level() == (old self).level()
  claim if (old self).is_finished() { identical(self, old self) }
  claim if Session.play_watched failed _ { identical(@game, old @game) }

  // A move is put to the rules, once, in the game as it stood.
  claim if command is :move(move) {
    Session.play_watched.calls.size == 1 and Session.play_watched(move: move) called
  }

  claim before Session.play_watched(session, _) { identical(session, old self) }

  // Until the turn passes, the game stays as that move left it.
  claim every Session.play_watched(session, _) returned _ {
    session.game.turn == :computer or identical(self, session)
  }

  // Rehearsals, hints and the rest change nothing, and the computer doesn't see them.
  claim if command is not :move(_) {
    identical(@game, old @game) and identical(@computer, old @computer)
  }

  // The game and the memory are never reset, and only change by way of these two functions.
  claim never uses Game.deal
  claim never uses Tells.new
  claim never uses Tells.note except [Session.play_watched]
  claim never uses Game.play except [Session.play_watched, Session.computer_move]

  match command {
    :move(move) => @human_move(move) catch Refusal(refusal) { [narration.refusal(refusal)] }
    :rehearse(run) => narration.lay_rehearsal(run)
    :rehearse_splice(at, woven) => narration.splice_rehearsal(@game.melds[at], woven)
    :hint => [hints.hint(@view())]
    :look => @look()
    :help => [help.commands]
    :rules => [help.rules()]
    :quit => ["You hang up your bells. {show.score(@view(), @rival())}"]
  }
}

fn Session.human_move(edit self, move: Move) -> List<Text> {
  proved require @is_back_with_human()
  claim @is_back_with_human()

  // A turn that starts with no warning isn't the last, whatever either player does.
  claim if succeeds and not (old self).view().could_be_last_turn() {
    @game.phase == :drawing or (@game.phase == :playing and not @view().could_be_last_turn())
  }

  before = @view()
  @play_watched(move) catch e {
    match e {
      NotADance(rejected) => return narration.rejection(move, rejected.run, before, @rival())
      BadSplice(problem) => {
        :splice(at, _) = move else panic("it was a splice")
        return narration.refused_splice(problem, before.melds[at].dance)
      }
      Refusal(refusal) => fail refusal
    }
  }

  var lines = narration.move(:human, move, before, @view(), @rival())
  if @game.turn == :human { return lines + narration.hand_and_prompt(@view()) }

  lines.append(@computer_turn())
  lines + @look()
}

// Plays and tells the computer's turn, if it's the one to move.
pub fn Session.computer_turn(edit self) -> List<Text> {
  claim @is_back_with_human()
  claim if (old @game).outlasts_computers_turn() { @game.phase == :drawing }
  claim identical(@computer, old @computer)

  spec was_deep = @game.outlasts_computers_turn()
  var lines = List<Text>()
  while @game.turn == :computer and @game.phase != :over {
    invariant if was_deep { @game.outlasts_computers_turn() }

    lines.append(@computer_move())
  }

  lines
}

fn Session.computer_move(edit self) -> List<Text> {
  proved require @game.turn == :computer
  claim before Game.play(_, made) { made == (old @computer).choose((old @game).view(:computer)) }
  claim identical(@computer, old @computer)

  before = @view()
  view = @game.view(:computer)
  move = @computer.choose(view)
  @game.play(move) catch _ { panic("the computer only chooses legal moves") }

  var lines = narration.move(:computer, move, before, @view(), @rival())
  if move is :discard(thrown) and is_withholding(thrown, view.hand) {
    lines.insert(0, "The {@rival()} eyes you, and holds a card back.")
  }

  lines
}

// The narration is only given this view, so it can't show the computer's hand.
pub fn Session.view(self) -> View { @game.view(:human) }

fn Session.rival(self) -> Str { @computer.level.title }
