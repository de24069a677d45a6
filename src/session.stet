// The whole conversation: a line from the player goes in, and lines for the player come out.
//
// The rules that it keeps are in rules/, where each kind has a file of claims and a file of tests.
// The game never calls the functions there. Each states one rule, and is proved for every input.
part rules/agreeing, rules/asking, rules/changing, rules/drafting, rules/ending, rules/guessing
part rules/racing, rules/scoring, rules/secrecy, rules/studying

import ./codes { Ambiguous, Code, Comet }
import ./commands { CodeChoice, Command, Move, Question, SignalChoice, Typo }
import ./decoys { NoRoomForDecoys }
import ./drafts { DraftRefusal, Drafts }
import ./flickers { Signal, Wink }
import ./game { Event, Game, Settings }
import ./notebook
import ./referee { Match, Refusal, Side }
import ./report
import ./rivals
import ./screen
import ./sleuth { Evidence, Suspects }

// There's no game until the player has agreed a code.
pub type Session {
  settings: Settings,
  pub readonly game: Game? = none,
  drafts: Drafts,  // These are kept out of the game, so that they can't affect it.
  pub readonly is_over: Bool = false,
}
  // Between lines, the rivals have nothing left to do.
  claim if @game is some(current) {
    current.board.phase is :signaling(:player) | :chasing(:rivals, _) | :finished
  }

  // Every draft could be sent right now.
  claim every signal in @drafts.signals {
    @game is some(current)
      and current.board.phase == :signaling(:player)
      and current.board.code(:player).read(signal) is not none
  }

// The command needs a game, and there's none yet.
type NoCodeYet {}

pub fn Session.new(settings: Settings) -> Session {
  claim result.game is none and not result.is_over

  Session { settings, drafts: Drafts(settings.seed) }
}

pub fn Session.opening(self) -> List<Text> { [screen.welcome, ""] + @prompt() }

// This uses no port, so the reply is all that the player gets to see.
pub fn Session.respond(edit self, line: Str) -> List<Text> uses nothing {
  @obey(commands.parse(line)) catch e {
    match e {
      Typo(typo) => [typo.advice]
      NoCodeYet(_) => [screen.code_request]
      Ambiguous(clash) => [screen.ambiguity(clash)]
      NoRoomForDecoys(_) => [screen.no_room_for_decoys]
      Refusal(reason) => [screen.refusal(reason)]
      DraftRefusal(reason) => [screen.draft_refusal(reason)]
    }
  }
}

// Ends the match where it stands, and reveals everything.
pub fn Session.close(edit self) -> List<Text> {
  claim @is_over
  claim if @game is some(ended) {
    closing = report.closing(ended.board)
    result.size == closing.size + 2 and result[..closing.size] == closing
  }

  @is_over = true
  game = @game else return [screen.no_match]
  report.closing(game.board) + ["", screen.replay_hint(@settings)]
}

fn Session.prompt(self) -> List<Text> {
  if @game is some(game) { screen.prompt(game.board) } else { [screen.code_request] }
}

fn Session.board(self) -> read Match {
  game = @game else fail NoCodeYet {}
  game.board
}

fn Session.obey(edit self, command: Command) -> List<Text> {
  // What a move does depends on the game alone, and not on the drafts (see rules/drafting).
  claim if old @game is some(was) and move_for(old self, command) is some(asked) {
    if after_move(was, asked) returns after {
      succeeds and identical(@game, some(after))
    } else {
      fails and identical(self, old self)
    }
  }

  match command {
    :agree(choice) => @agree(choice)
    :move(move) => @make_move(move)
    :ask(question) => consult(@board(), question)
    :draft(choice) => @draft(choice)
    :list_drafts => screen.draft_list(@board(), @drafts.list(@board()))
    :send_draft(number) => @make_move(:send(:typed(@drafts.numbered(@board(), number))))
    :look => @prompt()
    :help => [screen.help]
    :done if @game?.board.phase != :finished => [screen.not_over]
    :done | :quit => @close()
  }
}

fn Session.agree(edit self, choice: CodeChoice) -> List<Text> {
  if @game is not none { return [screen.stray_code] }

  @game = Game(@settings, code_for(choice))
  [""] + @prompt()
}

fn Session.draft(edit self, choice: SignalChoice) -> List<Text> {
  game = @game else fail NoCodeYet {}
  at = @drafts.add(game.board, choice)
  screen.draft(game.board, at + 1, @drafts.signals[at])
}

fn Session.make_move(edit self, move: Move) -> List<Text> {
  edit game = @game else fail NoCodeYet {}
  lines = screen.news(play(edit game, move))

  // Every move but a guess ends the turn or changes the code.
  if move is not :guess(_) { @drafts.clear() }

  has_nothing_left = game.board.phase is :finished and game.board.is_guessed(:rivals)
  lines + [""] + if has_nothing_left { @close() } else { @prompt() }
}

fn play(edit game: Game, move: Move) -> List<Event> {
  match move {
    :pick(comet) if game.board.phase is :signaling(_) => game.send_comet(comet, [])
    :pick(comet) | :chase(comet) => [game.chase(comet)]
    :send(:buried(comet, decoys)) => game.send_comet(comet, decoys)
    :send(:typed(signal)) => game.send(signal)
    :change(choice) => [game.change_code(code_for(choice))]
    :guess(winks) => [game.guess(Code(winks))]
  }
}

fn consult(board: Match, question: Question) -> List<Text> {
  match question {
    :study(side) => notebook.study(side, board.evidence_for_player(side))
    :try_out(winks) => notebook.trial(Code(winks), board.evidence_for_player(:rivals))
  }
}

fn code_for(choice: CodeChoice) -> Code? {
  match choice {
    :random => none
    :typed(winks) => Code(winks)
  }
}
