// The screens where staff write a recipe or change one.
import editing { Draft }
import icons { Icon }
import router
import text_search
import widgets/combobox { Combobox }
import ../../src/pantry { Tray }
import ../../src/recipes { Details, Filling }
import ./layout { Field, SaveOrCancel, Shell }
import ./recipes_screen { name_of }

// What's typed in "Add a filling", which isn't in the recipe until a filling is picked.
data Search { text: Text = "", is_refused: Bool = false }

// Returns false, and has the editor say why, if saving now would leave that text out.
fn Search.allow_saving(edit self) -> Bool {
  @is_refused = not @text.is_blank()
  not @is_refused
}

view NewRecipe() at "/recipes/new" in Shell {
  live trays = await Server.pantry.trays()
  var draft = Draft<Details>.blank()
  var search = Search {}

  <title>"New sandwich"</title>
  <h1>"New sandwich"</h1>
  if not @trays.any(tray => tray.details.kind.is_bread) {
    <p class="alert warning">
      <span>"First add a bread to " <a href="/pantry">"the pantry"</a> "."</span>
    </p>
  }
  <form
    edits={edit @draft}
    key={1}
    on.submit={
      if not @search.allow_saving() { return }
      _ = await Server.recipes.add(form)
      form.reset()
      router.push("/recipes")
    }
  >
    <RecipeFields recipe={edit @draft} search={edit @search} trays={@trays}/>
    <SaveOrCancel label="Add to menu" on.cancel={router.push("/recipes")}/>
  </form>
}

view EditRecipe(id: Text) at "/recipes/edit/{id}" in Shell {
  live trays = await Server.pantry.trays()
  live recipe = await Server.recipes.one(id)
  var draft = Draft.of(@recipe)
  var search = Search {}

  <title>"Edit {@recipe.name}"</title>
  <hgroup>
    <h1>"Edit {@recipe.name}"</h1>
    <p>"Orders that are already in keep the recipe and the price they were placed with."</p>
  </hgroup>
  <form
    edits={edit @draft}
    key={id}
    on.submit={
      if not @search.allow_saving() { return }
      await Server.recipes.update(id, form)
      router.push("/recipes")
    }
  >
    <RecipeFields recipe={edit @draft} search={edit @search} trays={@trays}/>
    <SaveOrCancel on.cancel={router.push("/recipes")}/>
  </form>
}

view RecipeFields(edit recipe: Draft<Details>, edit search: Search, trays: List<Tray>) {
  <div class="card stack">
    <div class="pair">
      <Field label="Name" value={edit @recipe.name} required autocomplete="off"/>
      <Field label="Price ($)" value={edit @recipe.price} inputmode="decimal" required/>
    </div>
    <Field label="Description" value={edit @recipe.description} autocomplete="off"/>
    <div class="pair">
      <div>
        <label>
          "Bread"
          <select value={edit @recipe.bread_id} required>
            <option value="">"Choose one"</option>
            for tray in trays if tray.details.kind.is_bread {
              <option value={tray.id}>{tray.details.name}</option>
            }
          </select>
        </label>
      </div>
      <Field
        label="Bread portions"
        value={edit @recipe.bread_portions}
        inputmode="numeric"
        required
      />
    </div>
    <h2>"Fillings"</h2>
    for i, _filling in @recipe.fillings {
      <FillingRow
        filling={edit @recipe.fillings[i]}
        trays={trays}
        on.remove={_ = @recipe.fillings.remove(i)}
      />
    }
    <FillingPicker
      search={edit @search}
      trays={trays.filter(tray => not @recipe.fillings.any(it => it.id.text() == tray.id))}
      on.pick={@recipe.fillings.add().id.set(value)}
    />
    <small class="muted">
      "When an optional filling runs out, the menu offers the sandwich without it. Any other sells it out."
    </small>
  </div>
}

view FillingRow(edit filling: Draft<Filling>, trays: List<Tray>, on.remove) {
  live name = name_of(trays, @filling.id.text())

  <div class="filling">
    <strong>{@name}</strong>
    <div>
      <label class="portions">
        "Portions"
        <input
          aria-label="Portions of {@name}"
          value={edit @filling.portions}
          inputmode="numeric"
          required
        />
      </label>
    </div>
    <label>
      <input type="checkbox" aria-label="{@name} is optional" checked={edit @filling.is_optional}/>
      "Optional"
    </label>
    <button type="button" class="ghost icon" aria-label="Remove {@name}" on.click={on.remove()}>
      <Icon name={icons.x}/>
    </button>
  </div>
}

view FillingPicker(edit search: Search, trays: List<Tray>, on.pick: Text) {
  live matches = trays.filter(
    tray => not tray.details.kind.is_bread and text_search.contains(tray.details.name, @search.text)
  )

  fn add(tray: Tray) {
    on.pick(tray.id)
    @search = Search {}
  }

  // This hears an Enter that the list hasn't used, as when it's closed, which would send the form.
  <div
    class="stack"
    on.keydown={
      if event.key != "Enter" { return }
      event.prevent_default()
      if @search.text.is_blank() { return }
      if @matches.first() is some(tray) { add(tray) } else { @search.is_refused = true }
    }
  >
    // The list would cover this if it were under the field.
    if @search.is_refused {
      <p id="filling-error" class="field-error" role="alert">"Choose a filling from the list."</p>
    }
    <Combobox
      aria-label="Add a filling"
      aria-invalid={@search.is_refused}
      aria-describedby={if @search.is_refused { "filling-error" }}
      placeholder="Add a filling…"
      mode={if @search.text.is_blank() { :suggest } else { :auto_highlight }}
      no_options="Nothing else in the pantry matches."
      text={@search.text}
      options={@matches}
      on.input={@search = Search { text: value }}
      on.pick={add(value)}
    >
      view row(tray) { {tray.details.name} }
    </Combobox>
  </div>
}
