// A question as it's saved, and the stages that it goes through.
import ../share/terms { Reason, Terms }
import ./panel { Panel }

pub type Stage =
  | volunteering
  | sitting
  | finished(at: Moment)
  | withdrawn(at: Moment, reason: Reason)

pub data Question {
  manager_id: Text,
  posted_at: Moment,
  terms: Terms,
  seal: Text,
  stage: Stage = :volunteering,
  tickets_issued: Int = 0,
  panel: Panel = Panel {},
}

// This goes by the clock as well as the stage, since the draw itself may run a little late.
pub fn Question.is_open(self, now: Moment) -> Bool {
  @stage is :volunteering and now < @terms.draw_at
}

pub fn Question.ended_at(self) -> Moment? {
  match @stage {
    :volunteering | :sitting => none
    :finished(at) | :withdrawn(at, _) => at
  }
}
