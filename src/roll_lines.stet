// Finds the lines of the roll. A *mailbox* is what `mailboxes.key` returns, and a *line key* is a
// row's key in `State.roll`.
//
// A load files each line under its mailbox. But an earlier release told some spellings apart, so
// until the next load a line key may differ from its mailbox, and a mailbox may have several lines.
// One of those counts, and the others are *spare*.
part of state

// Returns the line that counts at this mailbox, and its line key. That's the first that has an
// account, or else the first.
pub fn State.line_at(self, mailbox: Str) -> (Text, RollLine)? {
  lines = @roll.all_with_key(it => it.mailbox, mailbox).to_list()
  lines.first_where(((_, line)) => line.member_id is not none) else lines.first()
}

// What the roll says of this member, or none if they aren't on it. A spare line puts nobody on it.
pub fn State.entry_of(self, member_id: Str) -> Entry? {
  claim if result is some(entry) {
    any line_key: Text {
      @roll.row(line_key) is some(own) and own.member_id == member_id and own.entry == entry
    }
  }

  (line_key, line) = try @roll.find(it => it.member, member_id)
  if @is_spare(line_key, line) { none } else { line.entry }
}

// Returns the line that a line key from some time ago now stands for, or none if that's been
// dropped or is spare.
pub fn State.follow_line(self, line_key: Str) -> RollLine? {
  // A load may have filed the line under another spelling of its key.
  line = @roll.get(line_key) else return @line_at(mailboxes.key(line_key))?.1
  if @is_spare(line_key, line) { none } else { line }
}

fn State.is_spare(self, line_key: Str, line: RollLine) -> Bool {
  mailbox = mailboxes.key(line.entry.address)

  // Counting the lines is quicker than reading them, and there's nearly always just one.
  @roll.count_by(it => it.mailbox, mailbox) > 1 and @line_at(mailbox)?.0 != line_key
}
