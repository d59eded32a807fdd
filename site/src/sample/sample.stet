// Makes up three years of a club's chat, so that the page has something to show.
//
// scripts.txt has one conversation in each paragraph. A line begins with its speaker's part, and
// "B+35" waits 35 minutes first. "$B" is that speaker's name. Every {a|b} in a conversation takes
// the same side, and every [a|b] is chosen afresh.
import math { tau }
import random { Rng }
import time
import ../log/message { day, hour, minute }

// `conversation` is the truth, which the page never sees. A test scores the guesses against it.
pub data Line { at: Int, author: Text, body: Text, conversation: Int }

const scripts_file: [u8] = embed "scripts.txt"
const scripts: List<Text> = scripts_file.utf8_lossy().split_text("\n\n").map(it => Text(it.trim()))

const members: List<Text> = [
  "Yoandri", "Dayana", "Osmany", "Lisbet", "Reinier", "Yanelis", "Maikel", "Odalys", "Ernesto",
  "Marisol", "Lázaro", "Idania", "Yunior", "Caridad", "Raidel", "Zoila", "Fermín", "Anisley",
  "Orestes", "Mayelín", "Wilber", "Tamara", "Eliécer", "Nancy", "Adonis", "Migdalia",
]

const first_day = 17_045  // 1 September 2016.
const day_count = 1_187

// Hurricane Irma took the power out in September 2017.
const storm_day = 373

type Club {
  rng: Rng,
  script_deck: List<Int> = List.filled_by(scripts.size, i => i),
  member_deck: List<Int> = List.filled_by(members.size, i => i),
  lines: List<Line> = [],
  conversations: Int = 0,
}

pub fn log() -> Text {
  var text = ""
  for line in lines() {
    date = time.Date.from_day_number(line.at / day)
    clock =
      [line.at % day / hour, line.at % hour / minute, line.at % minute].map(it => it.zero_pad(2))
    text.add("[{date} {clock.join(":")}] <{line.author}> {line.body}\n")
  }

  text
}

pub fn lines() -> List<Line> {
  var club = Club { rng: random.new(53) }
  for number in 0..day_count {
    if club.rng.chance(liveliness(number)) { club.hold_evening(number) }
  }

  club.lines.sorted_by(line => line.at)
}

// The club grows over the years, and thins out each summer.
fn liveliness(day_number: Int) -> F64 {
  if storm_day <= day_number < storm_day + 24 { return 0.0 }
  years = F64(day_number) / 365.0
  (0.3 + 0.1 * years) * (1.0 + 0.45 * (tau * (years - 0.4)).cos())
}

fn Club.hold_evening(edit self, day_number: Int) {
  var start = (first_day + day_number) * day + 19 * hour + @rng.below(2 * hour)
  crowd = (9.0 * liveliness(day_number)).to_int_clamped(1, 9)
  for _ in 0..@rng.between(2, 2 + crowd) {
    @play(scripts[deal(edit @script_deck, edit @rng)], start)
    start += @rng.between(40, 6 * minute)
  }
}

// A card goes to the bottom of the deck once it's dealt, so it doesn't come up again at once.
fn deal(edit deck: List<Int>, edit rng: Rng) -> Int {
  card = deck.remove(rng.below(deck.size / 2))
  deck.push(card)
  card
}

fn Club.play(edit self, script: Str, start: Int) {
  cast = List.filled_by(4, _ => members[deal(edit @member_deck, edit @rng)])
  side = @rng.below(60)
  var at = start
  for line in script.lines() {
    (cue, some(words)) = line.cut_text(": ") else panic("a script's line has no speaker")
    at += (cue.cut('+').1?.to_int() else 0) * minute + @rng.between(15, 100) * @rng.between(1, 3)

    var body = choose(words, '{', '}', _ => side)
    body = choose(body, '[', ']', count => @rng.below(count))
    for part, name in cast { body = body.replace("${"ABCD"[part..part + 1]}", name) }
    @lines.push(Line { at, author: cast[cue[0] - 'A'], body, conversation: @conversations })
  }

  @conversations += 1
}

fn choose(text: Str, opening: Ascii, closing: Ascii, pick: fn(Int) -> Int) -> Text {
  (before, some(opened)) = text.cut(opening) else return text
  (inside, some(after)) = opened.cut(closing) else return text
  options = inside.split('|').list()
  if options.size == 1 { return text }
  "{before}{options[pick(options.size) % options.size]}{choose(after, opening, closing, pick)}"
}
