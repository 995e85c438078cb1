// The mistakes for which a plain score or a tab is refused, and the words for each.
import ./kit

pub data BadLine { number: Int, mistake: Mistake }

pub type Mistake =
  // These can be made in either notation.
  | not_utf8
  | unprintable_name
  | break_in_comment
  | numbered_comment
  | name_clash(later: Text, earlier: Text)
  // These are only made in a plain score.
  | no_name
  | not_a_beat(column: Int, found: Char)
  // These are only made in a tab.
  | no_name_or_row
  | text_after_name
  | row_before_name
  | not_a_cell(column: Int, found: Char)
  | repeat_count
  | uneven_row
  | second_row(drum: Text)
  | too_many_drums
  | too_many_sets

pub Mistake is Shown {
  fn text(self) -> Text {
    match self {
      :not_utf8 => "the line isn't UTF-8"
      :unprintable_name => "the name has a character that can't be printed"
      :break_in_comment => "the comment has a line break in it: end each line with LF or CR LF"
      :numbered_comment => {
        "this could be a player or a comment: "
          + "drop the # for a player, or put a space after it for a comment"
      }
      :name_clash(later, earlier) => {
        "\"{later}\" and \"{earlier}\" differ only in capitals or spaces: "
          + "type one player's name the same way each time, or tell two players further apart"
      }
      :no_name => "expected a name, a colon and beats, as in \"Ann: KSHK\""
      :not_a_beat(column, found) => {
        "{shown(found)} in column {column} isn't a beat: a beat is a letter from A to Z or a digit"
      }
      :no_name_or_row => "expected a name and a colon, as in \"Ann:\", or a row, as in \"HH|x-x-|\""
      :text_after_name => "there's more after the name's colon: put the rows on the lines below it"
      :row_before_name => "the row comes before any player's name, such as \"Ann:\""
      :not_a_cell(column, found) => {
        "{shown(found)} in column {column} isn't a cell: a cell is -, a letter from A to Z or a digit"
      }
      :repeat_count => "the row ends in a repeat count: repeats must be written out"
      :uneven_row =>
        "the cells and bar lines don't line up with those of a row above it in the staff"
      :second_row(drum) => "{drum} has a row in this staff already: end a staff with a blank line"
      :too_many_drums => "the row takes its player past {kit.max_drums} drums"
      :too_many_sets => "the staff takes its player past {kit.max_sets} different sets of drums"
    }
  }
}

fn shown(c: Char) -> Text {
  if c is '!'..='~' { "'{c}'" } else { "U+{Int(c).hex(4).upper_ascii()}" }
}
