// The discussion that only a panel's own members see.
import avatar { Avatar }
import locale
import widgets/relative_time { RelativeTime }
import ../../src/room { Room }

pub view PanelRoom(id: Text, shown: Room, is_sitting: Bool) {
  live names = shown.panelists.map(panelist => "{panelist.name} ({panelist.group.one})")

  <h2>"The panel's discussion"</h2>
  <div class="card stack">
    <p class="muted audience">
      "Only those who have accepted a seat see this: {locale.list(@names)}."
    </p>
    for i, remark in shown.remarks key i {
      <div class="remark">
        <Avatar name={remark.author}/>
        <div>
          <strong>{remark.author}</strong> " "
          <small class="muted"><RelativeTime at={remark.at} is_past={true}/></small>
          <p class="prose">{remark.text}</p>
        </div>
      </div>
    }
    if is_sitting {
      <form
        data-never-store=""
        on.submit={
          await Server.room.say(id, form)
          form.reset()
        }
      >
        <div>
          <textarea
            name="text"
            aria-label="Your message"
            placeholder="What should the others know before they vote?"
            required
          ></textarea>
        </div>
        <div><button>"Send"</button></div>
      </form>
    } else {
      <p class="muted">"The panel has finished, so its discussion is closed."</p>
    }
  </div>
}
