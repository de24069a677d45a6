import ../drafts { verdict }
import ../flickers { show }
import ../rivals { Level }
import ../story { flickers_in, reading_in }

const no_drafts = "No drafts yet. Try draft amber."
const no_wink = "None of your winks is in that signal, so it wasn't drafted."
const too_many = "You've made all 6 drafts. Send one, or any other signal."
const no_such_draft = "You have no such draft."

fn with_three_drafts() -> Session {
  var talk = played("a a b a c a")
  for signal in ["**.*....**", "*...*..*.*", "...**..*.."] { _ = talk.say("draft {signal}") }

  talk
}

fn with_six_drafts() -> Session {
  var talk = played()
  for number in 1..=6 {
    expect talk.say("draft **.* {number.to_radix(2, 6)}").starts_with("Draft {number}  ")
  }

  talk
}

test "flickers are drafted once, however they're written, and only if they have a wink" {
  var talk = played()
  expect talk.say("drafts") == no_drafts
  expect talk.say("send 1") == no_such_draft
  expect talk.say("draft ..........") == no_wink
  for line in ["draft ..**.*...*", "draft 0011010001", "drafts"] {
    expect talk.respond(line) == [
      "Draft 1  ..[**.*]...*  means Amber, worth 4",
      "  Codes that fit read it as Amber 952, Beryl 952, Coral 952. Even.",
    ]
  }
}

test "the drafts are listed in order, each with its counts and its verdict" {
  var talk = with_three_drafts()
  expect talk.respond(each("drafts", "draft")) == [
    "Draft 1  [**.*]....**  means Amber, worth 3",
    "  Codes that fit read it as Amber 76, Beryl 0, Coral 0. Plain.",
    "Draft 2  *...[*..*].*  means Beryl, worth 4",
    "  Codes that fit read it as Amber 8, Beryl 5, Coral 60. Misleading.",
    "Draft 3  ...*[*..*]..  means Beryl, worth 4",
    "  Codes that fit read it as Amber 12, Beryl 26, Coral 26. Even.",
  ]
}

test "a draft is misleading if another comet has more codes, and even if its own ties for most" {
  expect verdict([8, 5, 60], :amber) == :misleading
  expect verdict([5, 5, 6], :beryl) == :misleading
  expect verdict([12, 26, 26], :beryl) == :even
  expect verdict([1, 1, 1], :coral) == :even
  expect verdict([5, 5, 6], :coral) == :plain
  expect verdict([1, 0, 0], :amber) == :plain
}

test "a draft is sent by its number" {
  var talk = with_three_drafts()
  for line in ["send 0", "send 4"] { expect talk.say(line) == no_such_draft }

  reply = talk.respond("send 2")
  expect reply[0] == "Your sun flickers   *...*..*.*"
  expect reply[2] == "The rivals lie in wait at Coral, in vain. You gain 4."
  expect reply.has("Their sun flickers  *.*.******")
  expect talk.say("study mine").contains("\n5 codes fit")
  for line in ["draft a", "drafts", "send 1"] { expect talk.say(line) == out_of_turn }

  _ = talk.say("a")
  expect talk.say("drafts") == no_drafts
}

test "a draft warns of the rivals' guess, until they've got the code" {
  var talk = played("a a b a c a a a b a c a a a b a", seed: 38)
  expect talk.say("look").contains("\n4 codes fit")
  expect talk.respond("draft .....*.***") == [
    "Draft 1  ....[.*.*]**  means Coral, worth 3",
    "  Codes that fit read it as Amber 0, Beryl 0, Coral 2. Plain.",
    "  If you send it, the rivals will guess at your code.",
  ]
  expect talk.say("send 1").contains("The rivals have cracked your code")
  expect talk.say("a").contains("=== Round 10 of 12 ===")
  expect talk.respond("draft **.*......")[1..]
    == ["  Codes that fit read it as Amber 2, Beryl 0, Coral 0. Plain."]
}

test "a seventh draft is refused, unless it has some other answer" {
  var talk = with_six_drafts()
  listed = talk.say("drafts")
  expect talk.say("draft **.*......") == too_many
  expect talk.say("draft ..........") == no_wink
  expect talk.say("draft amber .......") == talk.say("amber .......")
  expect talk.say("draft **.*.") == talk.say("send **.*.")
  expect talk.say("draft **.*....**").starts_with("Draft 3  [**.*]....**")
  expect talk.say("drafts") == listed
}

test "a guess, a question or a refused line leaves the drafts alone" {
  var talk = with_three_drafts()
  listed = talk.say("drafts")
  _ = talk.say(
    each(
      "guess **** .... *.*.",
      "study",
      "study mine",
      "try **** .... *.*.",
      "look",
      "help",
      "random",
      "..........",
      "amber .......",
      "chase a",
      "change **** **** *.*.",
      "change",
      "dance",
      "send 4",
    )
  )
  expect talk.say("drafts") == listed
}

test "a paid change clears the drafts, even to the same winks" {
  var talk = with_six_drafts()
  expect talk.say("change {usual_code}").starts_with("You pay 5 points")
  expect talk.say("drafts") == no_drafts
  expect talk.say("draft **.*....**").starts_with("Draft 1  ")
}

test "sending any signal clears the drafts" {
  var talk = with_six_drafts()
  expect talk.say(each("b", "beryl ***", "*..*......", "send 6")).starts_with("Your sun flickers")
  _ = talk.say("a")
  expect talk.say("drafts") == no_drafts
}

test "there's only drafting on the player's turn" {
  line = each(
    "draft",
    "drafts",
    "draft a",
    "draft a .......",
    "draft ..**.*...*",
    "draft ..........",
    "send 0",
    "send 1",
  )
  var codeless = new_session()
  var chasing = played("a"), finished = played("a a", rounds: 1)
  expect codeless.say(line) == screen.code_request
  expect chasing.say(line) == out_of_turn
  expect finished.say(line) == out_of_turn
}

test "a comet gets a new draft each time, until every signal that would do is one" {
  var talk = played()
  var replies = List<Text>()
  for number in 1..=4 {
    reply = talk.say("draft amber **.*....*")
    expect reply.starts_with("Draft {number}  ")
    replies.push(reply)
  }

  signals = replies.map(reply => flickers_in(reply))
  expect signals.sorted() == ["***.*....*", "**.*....**", "**.*....*.", ".**.*....*"]
  expect talk.say("draft amber **.*....*") == replies[0]
  expect talk.say("draft b").starts_with("Draft 5  ")
  expect talk.say("draft c").starts_with("Draft 6  ")
  expect talk.say("draft c") == too_many
  expect talk.say("draft amber **.*....*") == replies[0]
  for at, signal in signals { expect talk.say("draft {signal}") == replies[at] }

  listed = talk.respond("drafts")
  expect listed.count(line => line.starts_with("Draft")) == 6
  expect talk.say("guess **** .... *.*.").starts_with(wrong)
  expect talk.say("change **** **** *.*.").starts_with("That code is ambiguous")
  expect talk.respond("drafts") == listed
  expect talk.say("change **** .... *.*.").starts_with("You pay 5 points")
  expect talk.say("send 1") == no_such_draft
  expect talk.respond("draft **.*....**")[0] == "Draft 1  *[*.*.]...**  means Coral, worth 1"
}

test "the draft that's shown again is the earliest with both that comet and those decoys" {
  var talk = played()
  expect talk.say("draft **.*......").contains("means Amber")
  expect talk.say("draft .*.**.*...").contains("means Coral")

  // These decoys leave one flicker free, and only three of those four signals mean Amber.
  third = talk.say("draft amber *.**.*...")
  for number in [4, 5] {
    expect talk.say("draft amber *.**.*...").starts_with("Draft {number}  ")
  }

  expect talk.say("draft amber *.**.*...") == third
}

test "drafts don't change the signal that a plain comet sends, or what the rivals do" {
  var talk = played()
  for line in ["draft a", "draft b", "draft c"] { _ = talk.say(line) }

  reply = talk.say("a")
  expect reply.starts_with("Your sun flickers   **.*....**")
  expect reply.contains("The rivals lie in wait at Beryl")
  expect reply.contains("Their sun flickers  .*..*****.")
}

test "the same seed gives the same drafts, even if some were refused or shown again" (seed: Int) {
  var first = played(seed: seed), replay = played(seed: seed)
  for line in ["a **.*......", "a", "b", "b", "c", "c"] {
    expect first.say("draft {line}") == replay.say("draft {line}")
  }

  for line in ["draft a", "draft a .......", "draft a **.*......"] { _ = first.say(line) }
  for line in ["a", "a", "draft a"] { expect first.say(line) == replay.say(line) }
}

test "each turn has fresh drafts, even for a player who only sends typed flickers" {
  var talk = played(), seen = Set<Text>()
  for _ in 0..6 {
    signal = flickers_in(talk.say("draft a"))
    seen.add(signal)
    _ = talk.say(signal)
    _ = talk.say("a")
  }

  expect seen.size == 6
}

test "every draft that's sent does what it said" (seed: Int, level: Level, comets: [Comet; 16]) {
  set_time_limit(120s)
  var talk = played(seed: seed, rounds: comets.size, level: level, code: "random")
  for comet in comets {
    draft = talk.respond("draft {comet.name}")
    news = talk.respond("send 1")
    expect draft[0].contains("means {comet.title}, worth ")
    expect news[1] == "Your partner reads  {reading_in(draft[0])}  and sets off for {comet.title}."
    expect news[2].ends_with(" gain {draft[0].last_bytes(1)}.")
    expect (draft.size == 3)
      == (news[3].starts_with("The rivals guess") or news[3].starts_with("The rivals have cracked"))

    (_, some(rest)) = draft[1].cut_text("{comet.title} ") else panic("each comet has a count")
    count = rest.cut(' ').0.trim_chars(ascii_set(",."))
    page = talk.say("study mine").replace("Only ", "").replace("one code fits", "1 codes fit")
    expect page.contains("\n{count} codes fit")
    _ = talk.say("a")
  }
}

type Digit = Int where 0 <= it <= 7

type Step =
  | draft(Comet)
  | draft_six(Comet)
  | draft_flickers(Signal)
  | list
  | send_draft(Digit)
  | pick(Comet)
  | change
  | guess
  | study

table line_for(step: Step) -> Text {
  :draft(comet) or :draft_six(comet) => "draft {comet.name}"
  :draft_flickers(signal)            => "draft {show(signal)}"
  :list                              => "drafts"
  :send_draft(number)                => "send {number}"
  :pick(comet)                       => comet.name
  :change                            => "change random"
  :guess                             => "guess **** .... *.*."
  :study                             => "study mine"
}

test "a match is the same with its drafting taken out" (
  seed: Int,
  level: Level,
  steps: [Step; 40],
) {
  set_time_limit(120s)
  var drafter = new_session(seed, 4, level), plain = new_session(seed, 4, level)
  expect drafter.say("random") == plain.say("random")
  for step in steps {
    line = line_for(step)
    match step {
      :draft(_) | :draft_flickers(_) | :list => _ = drafter.say(line)
      :draft_six(_) => for _ in 0..6 { _ = drafter.say(line) }
      :send_draft(number) => {
        listed = drafter.respond("drafts")
        reply = drafter.say(line)
        if listed.first_where(row => row.starts_with("Draft {number} ")) is some(heading) {
          expect reply == plain.say(flickers_in(heading))
        } else {
          expect reply == if listed[0] == out_of_turn { out_of_turn } else { no_such_draft }
        }
      }
      :pick(_) | :change | :guess | :study => expect drafter.say(line) == plain.say(line)
    }
  }

  expect drafter.say("quit") == plain.say("quit")
}
