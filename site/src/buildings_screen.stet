// The list of buildings, which managers keep.
import widgets/dialog
import ../../src/account
import ../../src/buildings { Building }
import ./layout { Shell }

view BuildingsScreen() at "/buildings" in Shell {
  live listed = await Server.buildings.list()
  live me = await Server.account.me()
  live may_edit = @me?.is_manager == true

  <title>"Buildings"</title>
  <hgroup>
    <h1>"Buildings"</h1>
    <p>"Each question is about one building, and the people who use it can volunteer."</p>
  </hgroup>
  <div class="stack short">
    if @may_edit { <NewBuildingForm/> }
    if @listed.is_empty() { <p class="empty">"No buildings are listed yet."</p> }
    <ul class="list">
      for building in @listed {
        <li tabindex="-1">
          <div>{building.name}</div>
          if @may_edit {
            <button
              class="ghost small"
              aria-label="Remove {building.name}"
              on.click={await remove(building)}
            >
              "Remove"
            </button>
          }
        </li>
      }
    </ul>
  </div>
}

fn remove(building: Building) {
  detail = "It will also be unticked for everyone who uses it."
  if await dialog.confirm(
    "Remove {building.name}?",
    detail: detail,
    accept: "Remove it",
    is_destructive: true,
  ) {
    await Server.buildings.remove(building.id)
  }
}

view NewBuildingForm() {
  <form
    class="row"
    on.submit={
      await Server.buildings.add(form)
      form.reset()
    }
  >
    <div><input name="name" aria-label="New building" placeholder="New building" required/></div>
    <button class="primary">"Add"</button>
  </form>
}
