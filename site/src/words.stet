// Wording that several screens share.
import locale
import ../../share/terms { Terms }
import ../../src/questions { Report }
import ../../src/tally { Outcome }

// Options are lettered from A.
pub fn letter(option: Int) -> Text { "{Char(u8(65 + option))}" }

pub fn when(at: Moment) -> Text { locale.date_time(at) }

// Like `with_noun`, for a count that may run to thousands.
pub fn counted(count: Int, one: Str, many: Str) -> Text {
  "{count.with_commas()} {if count == 1 { one } else { many }}"
}

pub fn outcome_text(terms: Terms, outcome: Outcome) -> Text {
  match outcome {
    :chosen(option) => terms.options[option].title
    :tied(options) =>
      "Tied between {locale.list(options.map(option => "“{terms.options[option].title}”"))}"
    :no_votes => "Nobody voted"
  }
}

pub fn turnout_text(report: Report) -> Text {
  seats = report.makeup.sum(row => row.seats).with_noun("seat", "seats")
  "{report.votes_cast} of {seats} voted"
}
