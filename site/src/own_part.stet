// The card that tells someone where they stand in a question, and what they can do next.
import calls
import icons { Icon }
import widgets/dialog
import ../../src/access { Obstacle }
import ../../src/parts { OwnPart }
import ../../src/profile
import ../../src/questions { Report }
import ../../src/volunteering
import ./ballot_form { BallotForm }
import ./profile_forms { GroupForm }
import ./words { when }
import ../../src/seats

pub view OwnPartCard(report: Report, own: OwnPart) {
  live decision = calls.deciding_on(report.terms)

  match own.part {
    :visitor if report.stage is :volunteering => <PartCard title="Do you use {report.building}?">
      <p>"Then you can volunteer for the panel that decides this."</p>
      <div>
        <a class="button primary" href="/sign-in?question={report.id}">"Sign in to volunteer"</a>
      </div>
    </PartCard>
    :visitor if report.stage is :sitting => <p class="muted">
      "Did you volunteer? "
      <a href="/sign-in?question={report.id}">"Sign in to see where you stand"</a> "."
    </p>
    :visitor | :bystander => {}
    :barred(obstacle) => <ObstacleCard report={report} obstacle={obstacle}/>
    :may_volunteer => <PartCard title="Put your name in the draw">
      <p>
        "If you're drawn, you'll have {report.terms.reply_hours.with_noun("hour", "hours")} to accept or decline. Then you read the options, vote, and say why."
      </p>
      <div>
        <button
          class="primary"
          on.click={await Server.volunteering.enter(report.id, @decision.seen)}
        >
          "Volunteer"
        </button>
      </div>
    </PartCard>
    :volunteered => <PartCard title="You're in the draw" ticket={own.ticket}>
      <p>"It takes place on {when(report.terms.draw_at)}. We'll email you if you're drawn."</p>
      <div>
        <button on.click={await Server.volunteering.leave(report.id)}>"Take my name out"</button>
      </div>
    </PartCard>
    :waiting(ahead) => <PartCard title="You're in reserve" ticket={own.ticket}>
      <p>
        "{ahead_text(ahead)} If a seat comes free, it's offered in the drawn order, and we'll email you."
      </p>
    </PartCard>
    :invited(reply_by) => <PartCard title="You've been drawn" ticket={own.ticket}>
      <p>
        "Will you sit on this panel? Answer by {when(reply_by)}, or the seat passes down the line. If you accept, the others on the panel will see your name."
      </p>
      <div class="row">
        <button class="primary" on.click={await Server.seats.accept(report.id)}>
          "Accept the seat"
        </button>
        <DeclineButton id={report.id} label="Decline"/>
      </div>
    </PartCard>
    :seated => <PartCard title="You're on the panel" ticket={own.ticket}>
      <p>
        "Read the options below, talk them over with the others, and vote by {when(report.terms.decide_by)}."
      </p>
      <BallotForm report={report}><DeclineButton id={report.id} label="Step down"/></BallotForm>
    </PartCard>
    :voted(option, reason) => <PartCard
      title="You voted for “{report.terms.options[option].title}”"
      ticket={own.ticket}
    >
      <blockquote class="prose">{reason}</blockquote>
      if report.verdict is none {
        <p>"Nobody else sees your vote until the panel has finished."</p>
      }
    </PartCard>
    :missed_vote => <PartCard title="Voting has ended" ticket={own.ticket}>
      <p>"You had a seat, but didn't vote in time."</p>
    </PartCard>
    :declined => <PartCard title="You gave up your seat" ticket={own.ticket}>
      <p>"Thank you for letting us know."</p>
    </PartCard>
    :lapsed => <PartCard title="Your invitation ran out" ticket={own.ticket}>
      <p>"You were drawn, but didn't answer in time."</p>
      if report.stage is :sitting {
        <p>
          "Your group's seats are all taken or offered to others. If one is left empty while the panel is sitting, you can accept it here."
        </p>
      }
    </PartCard>
    :may_accept_late => <PartCard title="Your invitation ran out" ticket={own.ticket}>
      <p>
        "You were drawn, but didn't answer in time. Your group has an empty seat, so you can still take it while the panel is sitting. If you do, the others on the panel will see your name."
      </p>
      <div>
        <button class="primary" on.click={await Server.seats.accept(report.id)}>
          "Accept late"
        </button>
      </div>
    </PartCard>
    :not_drawn => <PartCard title="Your turn didn't come" ticket={own.ticket}>
      <p>"Thank you for volunteering. Every question has a fresh draw."</p>
    </PartCard>
  }
}

table ahead_text(ahead: Int) -> Text {
  0    => "You're next in line."
  1    => "1 person from your group is ahead of you."
  else => "{ahead} people from your group are ahead of you."
}

view DeclineButton(id: Text, label: Str) {
  <button
    type="button"
    on.click={
      detail = "It goes to the next person from your group, or stays empty if there's none. You can't get it back."
      if await dialog.confirm(
        "Give up your seat?",
        detail: detail,
        accept: "Give up the seat",
        is_destructive: true,
      ) {
        await Server.seats.decline(id)
      }
    }
  >
    {label}
  </button>
}

// Where the member can clear an obstacle themselves, this lets them do it on the spot.
view ObstacleCard(report: Report, obstacle: Obstacle) {
  match obstacle {
    :is_manager => {}
    :needs_group => <PartCard title="Before you volunteer"><GroupForm/></PartCard>
    :needs_building => <PartCard title="Do you use {report.building}?">
      <p>"Only the people who study or work there can volunteer."</p>
      <div>
        <button
          class="primary"
          on.click={await Server.profile.set_building(report.terms.building_id, true)}
        >
          "Yes, I use it"
        </button>
      </div>
    </PartCard>
    :has_no_seats => <PartCard title="This one is for others">
      <p>"This panel has no seats for your group."</p>
    </PartCard>
    :is_off_roll => <PartCard title="Before you volunteer"><p>{obstacle.message}</p></PartCard>
    :is_listed_elsewhere => <PartCard title="This one is for others">
      <p>
        "The campus's roll doesn't list you for {report.building}. If that's wrong, ask an admin."
      </p>
    </PartCard>
  }
}

view PartCard(title: Str, ticket: Int? = none, children: view()) {
  <aside class="card stack own-part" aria-label="Your part">
    <div class="row">
      <h2>{title}</h2>
      if ticket is some(number) {
        <span class="badge end"><Icon name={icons.ticket}/>"Ticket {number}"</span>
      }
    </div>
    children()
  </aside>
}
