// Judges a duel, and puts the result in words. People count beats from 1.
import ./duel
import ./listing { Listing }
import ./panel { Player }
import ./range_text { RangeText }

// A phrase longer than this is shown by its two ends.
const longest_shown = 48

// With every range listed, the text can be too large to hold, so it comes in passages.
pub type Verdict { pub passages: List<Passage>, pub has_loser: Bool, listings: List<Listing> }
pub type Passage = words(Text) | page(player: Size, number: Size)

pub fn judge(players: [Player], lists_ranges: Bool) -> Verdict {
  listings = panel.audit_all(players, lists_ranges)
  audits = listings.map(listed => listed.audit)

  var passages = List<Passage>(), text = ""
  for i, player in players {
    text.add(summary(player, audits[i]))
    for number in listings[i].page_numbers() {
      if not text.is_empty() { passages.push(:words(replace(edit text, ""))) }
      passages.push(:page(i, number))
    }
  }

  losers = duel.losers(audits)
  if losers.is_empty() {
    text.add("\nNobody loses: no phrase was played twice running.\n")
  }

  if losers.size > 1 {
    text.add("\nIt's a tie: {losers.size} players stuttered on the same beat.\n")
  }

  for i in losers {
    stutter = audits[i].first else panic("a loser has a stutter")
    text.add(evidence(players[i], stutter))
  }

  passages.push(:words(text))
  Verdict { passages, has_loser: not losers.is_empty(), listings }
}

// Spells out passages, in memory that it reuses.
pub type Writer { scratch: listing.Scratch? = none, lines: RangeText = RangeText.new() }

pub fn Writer.new() -> Writer { Writer {} }

// Takes the next passage of a verdict on these players.
pub simd fn Writer.add(edit self, verdict: Verdict, players: [Player], passage: Passage) {
  match passage {
    :words(words) => @lines.add_words(words)
    :page(player, number) => {
      if @scratch is none { @scratch = listing.Scratch.new() }
      edit scratch = @scratch else panic("it was just made")
      beats = players[player].beats
      verdict.listings[player].each_range(beats, number, edit scratch, range => @lines.add(range))
    }
  }
}

pub fn Writer.text(self) -> [u8] { @lines.text() }
pub fn Writer.clear(edit self) { @lines.clear() }

fn summary(player: Player, audit: duel.Audit) -> Text {
  finding = if audit.first is some(first) {
    "{audit.stutter_count.with_noun("stutter")}, the first ending on beat {first.finish().with_commas()}"
  } else {
    "clean"
  }

  "{player.name}: {player.beats.size.with_noun("beat")}, {finding}\n"
}

// Shows the phrase and its repeat, one above the other.
fn evidence(loser: Player, stutter: duel.Stutter) -> Text {
  var text = "\n{loser.name} loses on beat {stutter.finish().with_commas()}, "
  text.add("for playing {stutter.length.with_noun("beat")} twice running:\n")
  for start in [stutter.start, stutter.start + stutter.length] {
    end = start + stutter.length
    text.add("  {shortened(loser.beats.beats(start, end))}  ({positions(start, end - 1)})\n")
  }

  text
}

fn shortened(phrase: [u8]) -> Text {
  if phrase.size <= longest_shown { return phrase.utf8_lossy() }
  half = longest_shown / 2
  "{phrase[..half].utf8_lossy()}...{phrase[phrase.size - half..].utf8_lossy()}"
}

fn positions(first: Int, last: Int) -> Text {
  if first == last { return "beat {(first + 1).with_commas()}" }
  "beats {(first + 1).with_commas()} to {(last + 1).with_commas()}"
}
