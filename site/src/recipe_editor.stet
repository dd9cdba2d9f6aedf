// The screens where staff write a recipe or change one.
import editing { Draft }
import icons { Icon }
import router
import text_search
import widgets/combobox { Combobox }
import ../../src/pantry { Tray }
import ../../src/recipes
import ../../src/state { Filling, Recipe }
import ./layout { Field, SaveOrCancel, Shell }
import ./recipes_screen { name_of }

view NewRecipe() at "/recipes/new" in Shell {
  live trays = await Server.pantry.trays()
  var draft = Draft<Recipe>.blank()

  <title>"New sandwich"</title>
  <h1>"New sandwich"</h1>
  if not @trays.any(tray => tray.details.kind.is_bread) {
    <p class="alert warning">
      <span>"First add a bread to " <a href="/pantry">"the pantry"</a> "."</span>
    </p>
  }
  <form
    edits={edit @draft}
    key={1}
    on.submit={
      _ = await Server.recipes.add(form)
      form.reset()
      router.push("/recipes")
    }
  >
    <RecipeFields recipe={edit @draft} trays={@trays}/>
    <SaveOrCancel label="Add to menu" on.cancel={router.push("/recipes")}/>
  </form>
}

view EditRecipe(id: Text) at "/recipes/edit/{id}" in Shell {
  live trays = await Server.pantry.trays()
  live recipe = await Server.recipes.one(id)
  var draft = Draft.of(@recipe)

  <title>"Edit {@recipe.name}"</title>
  <hgroup>
    <h1>"Edit {@recipe.name}"</h1>
    <p>"Orders that are already in keep the recipe and the price they were placed with."</p>
  </hgroup>
  <form
    edits={edit @draft}
    key={id}
    on.submit={
      await Server.recipes.update(id, form)
      router.push("/recipes")
    }
  >
    <RecipeFields recipe={edit @draft} trays={@trays}/>
    <SaveOrCancel on.cancel={router.push("/recipes")}/>
  </form>
}

view RecipeFields(edit recipe: Draft<Recipe>, trays: List<Tray>) {
  <div class="card stack">
    <div class="pair">
      <Field label="Name" value={edit @recipe.name} required autocomplete="off"/>
      <Field label="Price ($)" value={edit @recipe.price} inputmode="decimal" required/>
    </div>
    <Field label="Description" value={edit @recipe.description} autocomplete="off"/>
    <div class="pair">
      <div>
        <label>
          "Bread"
          <select value={edit @recipe.bread_id} required>
            <option value="">"Choose one"</option>
            for tray in trays if tray.details.kind.is_bread {
              <option value={tray.id}>{tray.details.name}</option>
            }
          </select>
        </label>
      </div>
      <Field
        label="Bread portions"
        value={edit @recipe.bread_portions}
        inputmode="numeric"
        required
      />
    </div>
    <h2>"Fillings"</h2>
    for i, _filling in @recipe.fillings {
      <FillingRow
        filling={edit @recipe.fillings[i]}
        trays={trays}
        on.remove={_ = @recipe.fillings.remove(i)}
      />
    }
    <FillingPicker
      recipe={edit @recipe}
      trays={trays.filter(tray => not @recipe.fillings.any(it => it.id.text() == tray.id))}
    />
    <small class="muted">
      "When an optional filling runs out, the menu offers the sandwich without it. Any other sells it out."
    </small>
  </div>
}

view FillingRow(edit filling: Draft<Filling>, trays: List<Tray>, on.remove) {
  live name = name_of(trays, @filling.id.text())

  <div class="filling">
    <strong>{@name}</strong>
    <div>
      <label class="portions">
        "Portions"
        <input
          aria-label="Portions of {@name}"
          value={edit @filling.portions}
          inputmode="numeric"
          required
        />
      </label>
    </div>
    <label>
      <input type="checkbox" aria-label="{@name} is optional" checked={edit @filling.is_optional}/>
      "Optional"
    </label>
    <button type="button" class="ghost icon" aria-label="Remove {@name}" on.click={on.remove()}>
      <Icon name={icons.x}/>
    </button>
  </div>
}

// While it has text that hasn't been added, `form-problem` stops the form from being sent.
view FillingPicker(edit recipe: Draft<Recipe>, trays: List<Tray>) {
  var typed = ""
  live matches = trays.filter(
    tray => not tray.details.kind.is_bread and text_search.contains(tray.details.name, @typed)
  )

  fn add(tray: Tray) {
    @recipe.fillings.add().id.set(tray.id)
    @typed = ""
  }

  // This hears an Enter that the list hasn't used, as when it's closed. Only text that matches
  // nothing goes on to the form, which refuses it.
  <div
    class="stack"
    on.keydown={
      if event.key != "Enter" { return }
      if not @typed.is_blank() { add(@matches.first() else return) }
      event.prevent_default()
    }
  >
    <Combobox
      form-part={edit @recipe.fillings}
      form-problem={if not @typed.is_blank() { "Choose a filling from the list." }}
      aria-label="Add a filling"
      placeholder="Add a filling…"
      mode={if @typed.is_blank() { :suggest } else { :auto_highlight }}
      no_options="Nothing else in the pantry matches."
      text={@typed}
      options={@matches}
      on.input={@typed = value}
      on.pick={add(value)}
    >
      view row(tray) { {tray.details.name} }
    </Combobox>
  </div>
}
