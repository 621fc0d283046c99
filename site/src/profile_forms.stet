// Where a member says which group they're in, and which buildings they use.
import locale
import ../../share/groups { Group }
import ../../src/access { Obstacle }
import ../../src/buildings { Building }
import ../../src/profile { Profile }

pub view GroupForm() {
  <form on.submit={await Server.profile.choose_group(form)}>
    <fieldset>
      <legend>"Which group are you in?"</legend>
      for group in Group.all {
        <label><input type="radio" name="group" value={group.name} required/>{group.label}</label>
      }
    </fieldset>
    <p class="muted">"Seats are set aside for each group, so you can choose only once."</p>
    <button class="primary">"Save my group"</button>
  </form>
}

pub view ProfileCard(mine: Profile, listed: List<Building>) {
  <div class="card stack">
    <h2>"Your place on campus"</h2>
    if mine.group is some(group) {
      <p>
        "You're drawn as a "
        <strong>{group.one}</strong>
        ". If that's wrong, ask an admin to correct it."
      </p>
    } else {
      <GroupForm/>
    }
    <fieldset>
      <legend>"Which buildings do you use?"</legend>
      for building in listed {
        <BuildingBox building={building} is_used={mine.building_ids.has(building.id)}/>
      }
      if listed.is_empty() { <p class="muted">"No buildings are listed yet."</p> }
    </fieldset>
    <p class="muted">
      "You can volunteer for questions about these, and we'll email you when one is posted."
    </p>
  </div>
}

// With a roll, this takes ProfileCard's place, since there's nothing to choose or tick.
pub view RollCard(mine: Profile, listed: List<Building>) {
  live used = listed.filter(it => mine.building_ids.has(it.id)).map(it => copy it.name)

  <div class="card stack roll-line">
    <h2>"Your place on campus"</h2>
    if mine.group is some(group) {
      <p>
        "The campus's roll lists you as a "
        <strong>{group.one}</strong>
        if @used.is_empty() { ", with no buildings." } else { " who uses {locale.list(@used)}." }
      </p>
      <p class="muted">"If that's wrong, ask an admin to correct the roll."</p>
    } else {
      <p>{Obstacle.is_off_roll.message}</p>
    }
  </div>
}

view BuildingBox(building: Building, is_used: Bool) {
  // The box shows what's being saved until the server replies.
  live is_ticked = Server.profile.set_building.pending_for(building.id)?.is_used else is_used

  <label>
    <input
      type="checkbox"
      checked={@is_ticked}
      on.change={Server.profile.set_building(building.id, checked)}
    />
    {building.name}
  </label>
}
