// Judges a duel, and puts the result in words. People count beats from 1.
import ./duel
import ./findings { Audit }
import ./listing { Listing }
import ./notebook
import ./panel
import ./player { Player }
import ./range_text { RangeText }
import ./repeats { Stutter }

// A phrase longer than this is shown by its two ends.
const longest_shown = 48

// With every range listed, the text can be too large to hold, so it comes in passages.
pub type Verdict {
  pub passages: List<Passage>,
  pub has_loser: Bool,
  pub readonly listings: List<Listing>,
  ruling: Text,
}

pub type Passage =
  | players(first: Size, end: Size)   // each one's summary, and the first page of their ranges
  | page(player: Size, number: Size)  // a later page
  | ruling

pub fn judge(players: [Player], lists_ranges: Bool) -> Verdict {
  // Somebody loses exactly when somebody played a phrase twice running.
  claim result.has_loser == has_any_stutter(players)

  // The counts and the ranges that it prints come from these.
  claim panel.are_true(result.listings, players, lists_ranges)

  // Each stutter that's shown is that player's own, and nobody finished one sooner.
  claim before evidence(loser, shown) { is_first_of_all(shown, loser, players) }

  // Nobody loses for keeping silent.
  claim before evidence(loser, shown) {
    any at in shown.start..shown.start + shown.length {
      loser.beats.played.get(at) is some(beat) and beat != '-'
    }
  }

  listings = panel.audit_all(players, lists_ranges)
  var text = ""
  losers = find_losers(players, listings)
  if losers.is_empty() {
    text.add("\nNobody loses: no phrase was played twice running.\n")
  }

  if losers.size > 1 {
    text.add("\nIt's a tie: {losers.size} players stuttered on the same beat.\n")
  }

  for i in losers {
    stutter = listings[i].audit.first else panic("a loser has a stutter")
    text.add(evidence(players[i], stutter))
  }

  passages = divide(players, listings)
  Verdict { passages, has_loser: not losers.is_empty(), listings, ruling: text }
}

pub spec fn has_any_stutter(players: [Player]) -> Bool {
  any i in 0..players.size {
    any stutter: Stutter { stutter.is_in(players[i].beats.played) }
  }
}

// Returns the positions of the players who lose, in order.
fn find_losers(players: [Player], listings: [Listing]) -> List<Size> {
  proved require panel.are_true(listings, players, false)
  claim result.is_empty() == not has_any_stutter(players)

  // Nobody finished any stutter before the one that's shown for a loser, which they did play.
  claim every i in 0..players.size {
    if result.has(i) {
      listings[i].audit.first is some(shown) and is_first_of_all(shown, players[i], players)
    }
  }

  // Whoever played such a stutter loses.
  claim every i in 0..players.size {
    every stutter: Stutter {
      if is_first_of_all(stutter, players[i], players) { result.has(i) }
    }
  }

  audits = listings.map(listed => listed.audit)
  duel.losers(audits)
}

spec fn is_first_of_all(own: Stutter, player: Player, players: [Player]) -> Bool {
  own.is_in(player.beats.played) and every i in 0..players.size {
    every other: Stutter {
      if other.is_in(players[i].beats.played) {
        own.start + 2 * own.length <= other.start + 2 * other.length
      }
    }
  }
}

// Each passage is about a page of work, at most. A summary counts for as much as a few beats.
fn divide(players: [Player], listings: [Listing]) -> List<Passage> {
  var passages = List<Passage>(), first: Size = 0, work = 0
  for i, listed in listings {
    later_pages = listed.page_numbers().filter(number => number > 0)
    work += 8 + if listed.page_count() > 0 { players[i].beats.size } else { 0 }
    if work < notebook.page_size and later_pages.is_empty() and i + 1 < players.size { continue }
    passages.push(:players(first, i + 1))
    for number in later_pages { passages.push(:page(i, number)) }
    (first, work) = (i + 1, 0)
  }

  passages.push(:ruling)
  passages
}

// Returns the text of a passage from the verdict on these players.
pub fn Verdict.spell_out(self, players: [Player], passage: Passage) -> List<u8> {
  var lines = RangeText.new()
  match passage {
    :players(first, end) => for i in first..end {
      listed = @listings[i]
      lines.add_words(summary(players[i], listed.audit))
      if listed.page_count() > 0 { add_page(players[i], listed, 0, edit lines) }
    }
    :page(i, number) => add_page(players[i], @listings[i], number, edit lines)
    :ruling => lines.add_words(@ruling)
  }

  lines.into_bytes()
}

simd fn add_page(player: Player, listed: Listing, number: Size, edit lines: RangeText) {
  _ = listed.each_range(player.beats, number, range => lines.add(range))
}

fn summary(player: Player, audit: Audit) -> Text {
  finding = if audit.first is some(first) {
    "{audit.stutter_count.with_noun("stutter")}, the first ending on beat {first.finish().with_commas()}"
  } else {
    "clean"
  }

  "{player.name}: {player.beats.size.with_noun("beat")}, {finding}\n"
}

// Shows the phrase and its repeat, one above the other.
fn evidence(loser: Player, stutter: Stutter) -> Text {
  var text = "\n{loser.name} loses on beat {stutter.finish().with_commas()}, "
  text.add("for playing {stutter.length.with_noun("beat")} twice running:\n")
  for start in [stutter.start, stutter.start + stutter.length] {
    end = start + stutter.length
    phrase = shortened(loser, loser.beats.beats(start, end))
    text.add("  {phrase}  ({positions(start, end - 1)})\n")
  }

  text
}

fn shortened(player: Player, phrase: [u8]) -> Text {
  if phrase.size <= longest_shown { return spelled(player, phrase) }
  half = longest_shown / 2
  gap = if player.kit is none { "..." } else { " ... " }
  "{spelled(player, phrase[..half])}{gap}{spelled(player, phrase[phrase.size - half..])}"
}

fn spelled(player: Player, phrase: [u8]) -> Text {
  kit = player.kit else return phrase.utf8_lossy()
  phrase.map(beat => kit.spell(beat)).join(" ")
}

fn positions(first: Int, last: Int) -> Text {
  if first == last { return "beat {(first + 1).with_commas()}" }
  "beats {(first + 1).with_commas()} to {(last + 1).with_commas()}"
}
