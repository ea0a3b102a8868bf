// Refuses a line that another has run into, as when `cat` joins a file that has no final line break
// to the next. The second line would be lost in a comment, or be read as more disks.
part of map_file

// An editor may show these characters as line breaks, so that one line looks like two.
fn Line.check_has_no_break(self) {
  claim if succeeds { is_one_line(@source) }

  if @source.trim().has('\r') { fail @mistake("the line has a CR with no LF after it") }
  if @source.trim().chars.any(char => is_control(char)) { fail @mistake(has_control) }
}

// This leaves out the tab, and includes Unicode's separators of lines and paragraphs.
fn is_control(char: Char) -> Bool {
  char != '\t' and char is '\u{0}'..='\u{1f}' | '\u{7f}'..='\u{9f}' | '\u{2028}' | '\u{2029}'
}

// Looks for a piece's line that's joined to a word of the comment. A piece that's commented out has
// only a space or # signs before it.
fn Line.check_comment_has_no_piece(self) {
  for at in 0..@comment.size {
    [joined, name, "size", size, "needs", needs, "on", ..] = @comment[at..] else continue
    before = joined.strip_suffix("piece") else continue

    // A piece's own line may say "needs +1".
    if before.bytes.any(byte => byte != '#')
        and is_whole(size)
        and is_whole(needs.trim_prefix("+")) {
      fail @missing_break("piece {printf.replace_control_chars(name)} is inside a comment")
    }
  }
}

fn is_whole(word: Str) -> Bool {
  not word.is_empty() and word.bytes.all(byte => byte.is_digit())
}

// Every rack's or piece's line has one of these words, so it can't pass for more disks.
fn Line.check_can_name_a_disk(self, word: Str) {
  if word is "holds" | "needs" { fail @missing_break("'{word}' can't name a disk") }
}

fn Line.missing_break(self, sign: Str) -> Mistake { @mistake("{sign}: is a line break missing?") }
