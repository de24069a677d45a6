// The whole conversation: a line from the player goes in, and lines for the player come out.
//
// The rules that it keeps are in rules/, where each kind has a file of claims and a file of tests.
// The game never calls the functions there. Each states one rule, and is proved for every input.
part rules/agreeing, rules/asking, rules/changing, rules/drafting, rules/ending, rules/guessing
part rules/racing, rules/scoring, rules/secrecy, rules/studying

import ./codes { Ambiguous, Code, Comet }
import ./commands { CodeChoice, Command, Typo }
import ./decoys { NoRoomForDecoys }
import ./drafts { DraftRefusal, Drafts }
import ./flickers { Signal, Wink }
import ./game { Event, Game, Settings }
import ./notebook
import ./referee { Match, Refusal, Side }
import ./report
import ./rivals
import ./screen
import ./sleuth { Evidence, Suspects }

// There's no game until the player has agreed a code.
pub type Session {
  settings: Settings,
  pub readonly game: Game? = none,
  drafts: Drafts,  // These are kept out of the game, so that they can't affect it.
  pub readonly is_over: Bool = false,
}
  // Between lines, the rivals have nothing left to do.
  claim if @game is some(current) {
    current.board.phase is :signaling(:player) | :chasing(:rivals, _) | :finished
  }

  // Every draft could be sent right now.
  claim every signal in @drafts.signals {
    @game is some(current)
      and current.board.phase == :signaling(:player)
      and current.board.code(:player).read(signal) is not none
  }

pub fn Session.new(settings: Settings) -> Session {
  claim result.game is none and not result.is_over

  Session { settings, drafts: Drafts(settings.seed) }
}

pub fn Session.opening(self) -> List<Text> { [screen.welcome, ""] + @prompt() }

// This uses no port, so the reply is all that the player gets to see.
pub fn Session.respond(edit self, line: Str) -> List<Text> uses nothing {
  @obey(commands.parse(line)) catch e {
    match e {
      Typo(typo) => [typo.advice]
      Ambiguous(clash) => [screen.ambiguity(clash)]
      NoRoomForDecoys(_) => [screen.no_room_for_decoys]
      Refusal(reason) => [screen.refusal(reason)]
      DraftRefusal(reason) => [screen.draft_refusal(reason)]
    }
  }
}

// Ends the match where it stands, and reveals everything.
pub fn Session.close(edit self) -> List<Text> {
  claim @is_over
  claim if @game is some(ended) {
    closing = report.closing(ended.board)
    result.size == closing.size + 2 and result[..closing.size] == closing
  }

  @is_over = true
  game = @game else return [screen.no_match]
  report.closing(game.board) + ["", screen.replay_hint(@settings)]
}

fn Session.prompt(self) -> List<Text> {
  if @game is some(game) { screen.prompt(game.board) } else { [screen.code_request] }
}

fn Session.obey(edit self, command: Command) -> List<Text> {
  match command {
    :help => return [screen.help]
    :look => return @prompt()
    :done if @game?.board.phase != :finished => return [screen.not_over]
    :done | :quit => return @close()
    else => {}
  }

  edit game = @game else return @start(command)
  if consult(game.board, command) is some(answer) { return answer }
  if draft(edit @drafts, game.board, command) is some(shown) { return shown }

  move = with_flickers(command, @drafts, game.board)
  lines = screen.news(play(edit game, move))

  // Every move but a guess ends the turn or changes the code.
  if move is not :guess(_) { @drafts.clear() }

  has_nothing_left = game.board.phase is :finished and game.board.is_guessed(:rivals)
  lines + [""] + if has_nothing_left { @close() } else { @prompt() }
}

fn Session.start(edit self, command: Command) -> List<Text> {
  proved require @game is none

  :agree(choice) = command else return @prompt()
  @game = Game(@settings, code_for(choice))
  [""] + @prompt()
}

fn code_for(choice: CodeChoice) -> Code? {
  match choice {
    :random => none
    :typed(winks) => Code(winks)
  }
}

// Answers a command that makes no move.
fn consult(board: Match, command: Command) -> List<Text>? {
  match command {
    :study(side) => notebook.study(side, board.evidence_for_player(side))
    :try_out(winks) => notebook.trial(Code(winks), board.evidence_for_player(:rivals))
    :agree(_) => [screen.stray_code]
    else => none
  }
}

// Answers a command that makes a draft or lists them.
fn draft(edit drafted: Drafts, board: Match, command: Command) -> List<Text>? {
  claim if command is :draft(_) | :list_drafts {
    if succeeds { result is not none }
  } else {
    succeeds and result is none and identical(drafted, old drafted)
  }

  match command {
    :draft(choice) => {
      at = drafted.add(board, choice)
      screen.draft(board, at + 1, drafted.signals[at])
    }
    :list_drafts => screen.draft_list(board, drafted.list(board))
    else => none
  }
}

// Puts a draft's flickers in place of its number.
fn with_flickers(command: Command, drafted: Drafts, board: Match) -> Command {
  claim if command is not :send_draft(_) { succeeds and result == command }

  :send_draft(number) = command else return command
  :send(:typed(drafted.numbered(board, number)))
}

fn play(edit game: Game, command: Command) -> List<Event> {
  match command {
    :pick(comet) if game.board.phase is :signaling(_) => game.send_comet(comet, [])
    :pick(comet) | :chase(comet) => [game.chase(comet)]
    :send(:buried(comet, decoys)) => game.send_comet(comet, decoys)
    :send(:typed(signal)) => game.send(signal)
    :change(choice) => [game.change_code(code_for(choice))]
    :guess(winks) => [game.guess(Code(winks))]
    :send_draft(_) => panic("a draft is sent as its flickers")
    :agree(_)
      | :try_out(_)
      | :study(_)
      | :draft(_)
      | :list_drafts
      | :look
      | :help
      | :done
      | :quit => panic("that isn't a move")
  }
}
