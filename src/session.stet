// The whole conversation: a line from the player goes in, and lines for the player come out.
part rules/agreeing, rules/changing, rules/drafting, rules/guessing, rules/racing
part rules/scoring, rules/secrecy

import ./codes { Ambiguous, Code, Comet }
import ./commands { CodeChoice, Command, Typo }
import ./decoys { NoRoomForDecoys }
import ./drafts { DraftRefusal, Drafts }
import ./flickers { Signal, Wink }
import ./game { Event, Game, Settings }
import ./notebook
import ./referee { Match, Refusal, Side }
import ./report
import ./rivals
import ./screen
import ./sleuth { Suspects }

// There's no game until the player has agreed a code.
pub type Session {
  settings: Settings,
  pub readonly game: Game? = none,
  drafts: Drafts,  // These are kept out of the game, so that they can't affect it.
  pub readonly is_over: Bool = false,
}
  // Between lines, the rivals have nothing left to do.
  claim if @game is some(current) {
    current.board.phase is :signaling(:player) | :chasing(:rivals, _) | :finished
  }

  // Every draft could be sent right now.
  claim every signal in @drafts.signals {
    @game is some(current)
      and current.board.phase == :signaling(:player)
      and current.board.code(:player).read(signal) is not none
  }

pub fn Session.new(settings: Settings) -> Session {
  claim result.game is none and not result.is_over

  Session { settings, drafts: Drafts(settings.seed) }
}

// The line is a typo, or a command that makes no move and doesn't end the match.
spec fn is_question(line: Str) -> Bool {
  if commands.parse(line) returns command {
    command is :study(_) | :try_out(_) | :agree(_) | :look | :help
  }
}

// The move that a command asks for. Sending a draft is the same move as typing its flickers.
spec fn move_for(talk: Session, command: Command) -> Command? {
  match command {
    :pick(_) | :send(_) | :chase(_) | :change(_) | :guess(_) => command
    :send_draft(number) if 1 <= number <= talk.drafts.signals.size =>
      :send(:typed(talk.drafts.signals[number - 1]))
    else => none
  }
}

// This is `play` in a form that a claim can call.
fn after_move(before: Game, move: Command) -> Game {
  var after = before
  _ = play(edit after, move)
  after
}

pub fn Session.opening(self) -> List<Text> { [screen.welcome, ""] + @prompt() }

// This uses no port, so the reply is all that the player gets to see.
pub fn Session.respond(edit self, line: Str) -> List<Text> uses nothing {
  // A question, or a line that's refused, leaves no trace, even in the dice.
  claim if is_question(line) and old @game is not none { identical(self, old self) }
  claim if Session.obey failed _ { identical(self, old self) }

  // The notebook's answer about this match is the whole reply.
  claim if old @game is some(was)
      and commands.parse(line) returns command
      and consult(was.board, command) returns some(answer) {
    result == answer
  }

  // So is the prompt to `look`, and the help to `help`.
  claim if old @game is some(was) and commands.parse(line) returns :look {
    result == screen.prompt(was.board)
  }

  claim if commands.parse(line) returns :help { result == [screen.help] }

  // The reply to a move says nothing more than this, until the match is over.
  claim every play(played, _) returned events {
    @is_over or result == screen.news(events) + [""] + screen.prompt(played.board)
  }

  claim every play(played, command) returned events {
    keeps_rivals_secrets(events, command, played.board)
  }

  claim every play failed problem {
    if problem is Refusal(reason) { result == [screen.refusal(reason)] }
  }

  // Until the last race is run, nothing but quitting ends a match.
  claim if @is_over and not old @is_over {
    commands.parse(line) returns :quit or (@game is some(now) and now.board.phase is :finished)
  }

  // The report reveals every code, so it only comes when the player asks for it, or there's nothing
  // left to play for.
  claim before report.closing(board) {
    commands.parse(line) returns :quit
      or (board.phase is :finished
        and (commands.parse(line) returns :done or board.is_guessed(:rivals)))
  }

  // `done` ends a match after its last race, and until then it changes nothing.
  claim if commands.parse(line) returns :done {
    if old @game is some(was) and was.board.phase is :finished {
      @is_over
    } else {
      identical(self, old self) and result == [screen.not_over]
    }
  }

  // Quitting ends the match, and so does a move that leaves nothing to play for.
  claim if commands.parse(line) returns :quit { @is_over }
  claim every play(played, _) returned _ {
    if played.board.phase is :finished and played.board.is_guessed(:rivals) { @is_over }
  }

  // The reply that ends a match has its report, just before the two lines about the seed.
  claim if @is_over and not old @is_over and @game is some(ended) {
    closing = report.closing(ended.board)
    end = result.size - 2
    end >= closing.size and result[end - closing.size..end] == closing
  }

  claim if report.closing called { @is_over }
  claim if @is_over and not old @is_over {
    commands.parse(line) returns :quit
      or (@game is some(now)
        and now.board.phase is :finished
        and (commands.parse(line) returns :done or now.board.is_guessed(:rivals)))
  }

  @obey(commands.parse(line)) catch e {
    match e {
      Typo(typo) => [typo.advice]
      Ambiguous(clash) => [
        "That code is ambiguous: {clash.first.title} and {clash.second.title} have the same wink.",
      ]
      NoRoomForDecoys(_) => ["Those decoys don't fit in a signal that means that comet."]
      Refusal(reason) => [screen.refusal(reason)]
      DraftRefusal(reason) => [screen.draft_refusal(reason)]
    }
  }
}

// Ends the match where it stands, and reveals everything.
pub fn Session.close(edit self) -> List<Text> {
  claim @is_over
  claim if @game is some(ended) {
    closing = report.closing(ended.board)
    result.size == closing.size + 2 and result[..closing.size] == closing
  }

  @is_over = true
  game = @game else return ["The comets pass unclaimed."]
  Settings { seed, rounds, level } = @settings
  report.closing(game.board)
    + ["", "The same sky again: --seed {seed} --rounds {rounds} --rivals {level.name}"]
}

fn Session.prompt(self) -> List<Text> {
  if @game is some(game) { screen.prompt(game.board) } else { [screen.code_request] }
}

fn Session.obey(edit self, command: Command) -> List<Text> {
  // A refusal or a question changes nothing.
  claim if fails { identical(self, old self) }
  claim if old @game is not none
      and command is :study(_) | :try_out(_) | :agree(_) | :look | :help {
    identical(self, old self)
  }

  // The reply to drafting is just the drafts, under the numbers by which they're sent.
  claim every Drafts.add(_, board, choice) returned at {
    command == :draft(choice)
      and @game is some(now)
      and now.board == board
      and succeeds
      and result == screen.draft(board, at + 1, @drafts.signals[at])
  }

  claim if succeeds and command is :list_drafts and @game is some(now) {
    result == screen.draft_list(now.board, @drafts.signals)
  }

  // Drafting changes nothing but the drafts.
  claim if command is :draft(_) | :list_drafts | :send_draft(_)
      and move_for(old self, command) is none {
    identical(self, Session { ..old self, drafts: @drafts })
  }

  // What a move does depends on the game alone, and not on the drafts.
  claim if old @game is some(was) and move_for(old self, command) is some(asked) {
    if after_move(was, asked) returns after {
      succeeds
        and identical(@game, some(after))
        and @is_over
          == (old @is_over or (after.board.phase is :finished and after.board.is_guessed(:rivals)))
    } else {
      fails and identical(self, old self)
    }
  }

  // A signal or a paid change clears the drafts, and a guess leaves them alone.
  claim if succeeds and command is :pick(_) | :send(_) | :send_draft(_) | :change(_) {
    @drafts.signals.is_empty()
  }

  claim if command is :guess(_) { identical(@drafts, old @drafts) }

  match command {
    :help => return [screen.help]
    :look => return @prompt()
    :done if @game?.board.phase != :finished => return [screen.not_over]
    :done | :quit => return @close()
    else => {}
  }

  edit game = @game else return @start(command)
  if consult(game.board, command) is some(answer) { return answer }
  if draft(edit @drafts, game.board, command) is some(shown) { return shown }

  move = with_flickers(command, @drafts, game.board)
  lines = screen.news(play(edit game, move))

  // Every move but a guess ends the turn or changes the code.
  if move is not :guess(_) { @drafts.clear() }

  has_nothing_left = game.board.phase is :finished and game.board.is_guessed(:rivals)
  lines + [""] + if has_nothing_left { @close() } else { @prompt() }
}

fn Session.start(edit self, command: Command) -> List<Text> {
  proved require @game is none

  :agree(choice) = command else return @prompt()
  @game = Game(@settings, code_for(choice))
  [""] + @prompt()
}

fn code_for(choice: CodeChoice) -> Code? {
  match choice {
    :random => none
    :typed(winks) => Code(winks)
  }
}

// Answers a command that makes no move.
fn consult(board: Match, command: Command) -> List<Text>? {
  // `study` works from just the codes that the team could have.
  claim if command is :study(side) {
    sleuth.Suspects.new called and every sleuth.Suspects.new returned found {
      every code: Code {
        found.codes.has(code) == referee.could_have(board, side, code)
      }
    }
  }

  // `try` passes just those that the rivals could have.
  claim if command is :try_out(winks) and Code(winks) returns code {
    succeeds
      and result is some(lines)
      and lines.last()
        == if referee.could_have(board, :rivals, code) {
          "That code fits every claim so far."
        } else {
          "That can't be their code."
        }
  }

  // It reminds the player of a wrong guess exactly when the code is crossed off.
  claim if command is :try_out(winks) and Code(winks) returns code {
    succeeds
      and result is some(lines)
      and (lines.get(lines.size - 2) == notebook.guessed_before)
        == board.crossed_off(:rivals).has(code)
  }

  match command {
    :study(side) => study(board, side)
    :try_out(winks) => notebook.trial(
      Code(winks),
      board.sightings(:rivals),
      board.signal_from(:rivals),
      board.crossed_off(:rivals),
      board.right_guess(:rivals),
    )
    :agree(_) => ["Put guess, try or change in front of a code."]
    else => none
  }
}

fn study(board: Match, side: Side) -> List<Text> {
  sightings = board.sightings(side)
  on_its_way = board.signal_from(side)
  crossed_off = board.crossed_off(side)
  heading = if side == :player {
    "Your signals, as the rivals see them:"
  } else {
    "The rivals' past signals:"
  }

  var lines = [heading]
    + notebook.signals(sightings)
    + notebook.suspects(sightings, on_its_way, crossed_off, board.right_guess(side))
    + notebook.wrong_guesses(crossed_off)
  if on_its_way is some(signal) { lines.push("Their sun flickers  {flickers.show(signal)}") }

  lines
}

// Answers a command that makes a draft or lists them.
fn draft(edit drafted: Drafts, board: Match, command: Command) -> List<Text>? {
  claim if command is :draft(_) | :list_drafts {
    if succeeds { result is not none }
  } else {
    succeeds and result is none and identical(drafted, old drafted)
  }

  match command {
    :draft(choice) => {
      at = drafted.add(board, choice)
      screen.draft(board, at + 1, drafted.signals[at])
    }
    :list_drafts => screen.draft_list(board, drafted.list(board))
    else => none
  }
}

// Puts a draft's flickers in place of its number.
fn with_flickers(command: Command, drafted: Drafts, board: Match) -> Command {
  claim if command is not :send_draft(_) { succeeds and result == command }

  :send_draft(number) = command else return command
  :send(:typed(drafted.numbered(board, number)))
}

fn play(edit game: Game, command: Command) -> List<Event> {
  match command {
    :pick(comet) if game.board.phase is :signaling(_) => game.send_comet(comet, [])
    :pick(comet) | :chase(comet) => [game.chase(comet)]
    :send(:buried(comet, decoys)) => game.send_comet(comet, decoys)
    :send(:typed(signal)) => game.send(signal)
    :change(choice) => [game.change_code(code_for(choice))]
    :guess(winks) => [game.guess(Code(winks))]
    :send_draft(_) => panic("a draft is sent as its flickers")
    :agree(_)
      | :try_out(_)
      | :study(_)
      | :draft(_)
      | :list_drafts
      | :look
      | :help
      | :done
      | :quit => panic("that isn't a move")
  }
}
