// The forms in which staff change the pantry.
import editing { Draft }
import widgets/dialog { Dialog }
import ../../share/food { Kind }
import ../../src/pantry { Tray }
import ./layout { Field, SaveOrCancel }

pub type OpenDialog = adding | recounting(id: Text) | editing(id: Text)

pub view NewIngredientDialog(on.close) {
  <Dialog aria-label="Add an ingredient" on.close={on.close()}>
    <form
      on.submit={
        _ = await Server.pantry.add(form)
        on.close()
      }
    >
      <h2>"Add an ingredient"</h2>
      <Field label="Name" name="name" required autocomplete="off"/>
      <label>
        "Kind"
        <select name="kind" required>
          <option value="">"Choose one"</option>
          <KindOptions/>
        </select>
      </label>
      <Field label="Portions prepared" name="on_hand" inputmode="numeric" required/>
      <Field
        label="Price of an extra portion ($)"
        name="extra_price"
        inputmode="decimal"
        value="0"
      />
      <SaveOrCancel label="Add to pantry" on.cancel={on.close()}/>
    </form>
  </Dialog>
}

pub view BatchForm(id: Str, name: Str) {
  <form
    class="batch"
    on.submit={
      await Server.pantry.add_batch(id, form)
      form.reset()
    }
  >
    <input
      name="portions"
      aria-label="New portions of {name}"
      placeholder="+ 0"
      inputmode="numeric"
      autocomplete="off"
      required
    />
    <button aria-label="Add to {name}">"Add"</button>
  </form>
}

pub view RecountDialog(tray: Tray, on.close) {
  var draft = Draft.of(tray.on_hand)

  <Dialog aria-label="Recount" on.close={on.close()}>
    <form
      edits={edit @draft}
      key={tray.id}
      on.submit={
        await Server.pantry.recount(tray.id, form)
        on.close()
      }
    >
      <h2>"Recount {tray.details.name}"</h2>
      <p class="muted">
        "Count the whole tray, including the {tray.held} held for waiting tickets."
      </p>
      <Field label="Portions on hand" value={edit @draft} inputmode="numeric" required/>
      <SaveOrCancel on.cancel={on.close()}/>
    </form>
  </Dialog>
}

pub view IngredientDialog(tray: Tray, on.close) {
  var draft = Draft.of(tray.details)

  <Dialog aria-label="Edit an ingredient" on.close={on.close()}>
    <form
      edits={edit @draft}
      key={tray.id}
      on.submit={
        await Server.pantry.update(tray.id, form)
        on.close()
      }
    >
      <h2>"Edit {tray.details.name}"</h2>
      <Field label="Name" value={edit @draft.name} required/>
      <label>"Kind" <select value={edit @draft.kind}><KindOptions/></select></label>
      <Field
        label="Price of an extra portion ($)"
        value={edit @draft.extra_price}
        inputmode="decimal"
      />
      <SaveOrCancel on.cancel={on.close()}/>
    </form>
  </Dialog>
}

view KindOptions() {
  for is_bread in [true, false] {
    <optgroup label={if is_bread { "Bread" } else { "Filling" }}>
      for kind in Kind.all if kind.is_bread == is_bread {
        <option value={kind.name}>{kind.label}</option>
      }
    </optgroup>
  }
}
