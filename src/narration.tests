import ./game { Game, Phase }
import ./helpers { finished_rounds, run_of }

test "the warning starts once two turns could empty the stock" {
  (phase, stock_size, warnings) = each(
    (Phase.drawing, 17, 0),
    (Phase.drawing, 16, 1),
    (Phase.playing, 16, 0),
    (Phase.playing, 15, 1),
    (Phase.playing, 0, 1),
  )
  lines = hand_and_prompt(View { ..Game.deal(1).view(:human), phase, stock_size })
  expect lines.count(line => line.ends_with("last turn.")) == warnings
}

test "rehearsing a splice warns if its cards are a dance of their own" {
  dance = Dance.of(run_of("cross_over/1 cross_over/3"))
  woven = dance.cards + run_of("middles/1 middles/3")
  lines = splice_rehearsal(Meld { owner: :computer, dance }, woven)
  expect lines[lines.size - 1] == bad_splice(:dance_of_its_own)
}

test "only the rival's unfinished dance of Half Rounds gets the line on why it can't be stolen" {
  (owner, names, last_line) = each(
    (
      Player.computer,
      "half_rounds/1 half_rounds/3",
      "A dance of only Half Rounds can't be stolen.",
    ),
    (Player.human, "half_rounds/1 half_rounds/3", "That dance is yours already."),
    (Player.computer, finished_rounds, "That dance is finished, and can't be stolen."),
  )
  dance = Dance.of(run_of(names))
  woven = dance.cards + run_of("middles/1")
  expect splice_rehearsal(Meld { owner, dance }, woven).last() == last_line
}
