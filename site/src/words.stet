// Wording that several screens share.
import locale
import ../../src/question { Stage }

// Options are lettered from A.
pub fn letter(option: Int) -> Text { "{Char(u8(65 + option))}" }

pub fn when(at: Moment) -> Text { locale.date_time(at) }

pub table stage_label(stage: Stage) -> Str {
  :volunteering    => "Taking volunteers"
  :sitting         => "Panel sitting"
  :finished(_)     => "Finished"
  :withdrawn(_, _) => "Withdrawn"
}
