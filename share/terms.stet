// All that a manager decides about a question. A form shows the message that follows each `where`.
import ./groups { Seats }

pub type Title = Text
  where not it.is_blank() and it.char_count() <= 140, "Enter up to 140 characters."

pub type Prose = Text where it.char_count() <= 4_000, "Keep this to 4,000 characters."

pub type Reason = Text
  where not it.is_blank() and it.char_count() <= 2_000, "Give a reason, in up to 2,000 characters."

pub type ReplyHours = Int where 1 <= it <= 336, "Choose from 1 to 336 hours, which is two weeks."

pub const min_options = 2
pub const max_options = 6

pub data Option { title: Title, detail: Prose = "" }

pub data Terms {
  building_id: Text,
  title: Title,
  background: Prose = "",
  options: List<Option>,
  seats: Seats,
  draw_at: Moment,
  reply_hours: ReplyHours = 48,
  decide_by: Moment,
}

// How long someone who is drawn has to accept or decline.
pub fn Terms.reply_time(self) -> Duration { 1h * @reply_hours }

// Returns whether these are the `earlier` terms, apart from dates that have moved later.
pub fn Terms.only_postpones(self, earlier: Terms) -> Bool {
  @draw_at >= earlier.draw_at
    and @decide_by >= earlier.decide_by
    and self == Terms { ..earlier, draw_at: @draw_at, decide_by: @decide_by }
}
