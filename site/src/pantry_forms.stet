// The dialogs in which staff change the pantry.
import widgets/dialog { Dialog }
import ../../share/food { Kind }
import ../../src/pantry
import ./layout { Field }

pub view NewIngredientDialog(on.close) {
  <Dialog aria-label="Add an ingredient" on.close={on.close()}>
    <form
      on.submit={
        _ = await Server.pantry.add(form)
        on.close()
      }
    >
      <h2>"Add an ingredient"</h2>
      <Field label="Name" name="name" required autocomplete="off"/>
      <label>
        "Kind"
        <select name="kind" required>
          <option value="">"Choose one"</option>
          <KindOptions/>
        </select>
      </label>
      <Field label="Portions prepared" name="on_hand" inputmode="numeric" required/>
      <Field
        label="Price of an extra portion ($)"
        name="extra_price"
        inputmode="decimal"
        value="0"
      />
      <footer>
        <button type="button" on.click={on.close()}>"Cancel"</button>
        <button class="primary">"Add to pantry"</button>
      </footer>
    </form>
  </Dialog>
}

view KindOptions() {
  for is_bread in [true, false] {
    <optgroup label={if is_bread { "Bread" } else { "Filling" }}>
      for kind in Kind.all if kind.is_bread == is_bread {
        <option value={kind.name}>{kind.label}</option>
      }
    </optgroup>
  }
}
