// How a guide adds a sight, and changes or removes one.
import calls
import editing { Draft }
import icons { Icon }
import router
import widgets/dialog
import widgets/menus
import ../../share/isolation { isolated }
import ../../share/sky { Details, Kind }
import ../../src/sights { ListedSight }
import ./almanac
import ./editor_dialog { EditorDialog }
import ./layout { Field }

pub view NewSightDialog(listed_names: List<Text>, on.close) {
  var draft = Draft<Details>.blank()
  live offered = almanac.classics.filter(classic => not listed_names.has(classic.name))

  <dialog.Dialog aria-label="New sight" on.close={on.close()}>
    <form
      edits={edit @draft}
      key={1}
      on.submit={
        _ = await Server.sights.add(form)
        await on.close()
      }
    >
      <h2>"New sight"</h2>
      <SightFields draft={edit @draft}/>
      <footer>
        <button type="button" on.click={on.close()}>"Close"</button>
        <button class="primary">"Add to the list"</button>
      </footer>
    </form>
    if not @offered.is_empty() {
      <p class="muted">"Or add a classic, with its directions already written:"</p>
      <div class="row">
        for classic in @offered key classic.name {
          <button
            class="small"
            aria-label="Add {classic.name}"
            on.click={_ = await Server.sights.add(classic)}
          >
            <Icon name={icons.plus}/>{classic.name}
          </button>
        }
      </div>
    }
  </dialog.Dialog>
}

pub view SightMenu(sight: ListedSight) {
  live decision = calls.deciding_on(sight)
  var is_editing = false

  action remove() {
    skip if running

    question = "Remove {isolated(sight.details.name)}?"
    detail = "Any wishes for it go too."
    if await dialog.confirm(question, detail: detail, accept: "Remove it", is_destructive: true) {
      await Server.sights.remove(@decision.seen)
      router.replace("/sights")
    }
  }

  <menus.Menu>
    view label() { <Icon name={icons.pencil}/>"Change" }
    <menus.MenuItem on.click={@is_editing = true}>"Edit"</menus.MenuItem>
    <menus.MenuItem on.click={await Server.sights.set_in_season(sight.id, not sight.is_in_season)}>
      if sight.is_in_season { "Mark as out of season" } else { "Bring back into season" }
    </menus.MenuItem>
    <menus.MenuItem on.click={remove()}>"Remove"</menus.MenuItem>
  </menus.Menu>
  if @is_editing {
    <SightEditor sight={sight} on.close={@is_editing = false}/>
  }
}

view SightEditor(sight: ListedSight, on.close) {
  var draft = Draft.of(sight.details)

  <EditorDialog
    label="Edit this sight"
    edits={edit @draft}
    key={sight.id}
    on.submit={
      await Server.sights.update(sight.id, form)
      await on.close()
    }
    on.close={on.close()}
  >
    <h2>"Edit this sight"</h2>
    <SightFields draft={edit @draft}/>
  </EditorDialog>
}

view SightFields(edit draft: Draft<Details>) {
  <Field label="Name" value={edit @draft.name} required autocomplete="off"/>
  <label>
    "Kind"
    <select value={edit @draft.kind}>
      for kind in Kind.all { <option value={kind.name}>{kind.label}</option> }
    </select>
  </label>
  <div>
    <label>
      "How to find it"
      <textarea rows="3" value={edit @draft.directions}></textarea>
    </label>
  </div>
}
