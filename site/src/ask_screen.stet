// Where a cook asks a question.
import router
import widgets/dialog
import ../../share/recipes { Job }
import ../../share/ticks { Ticks }
import ../../src/ingredients { ListedIngredient }
import ../../src/kitchen
import ../../src/questions
import ./catalog
import ./kitchen_screen { KitchenEditor }
import ./layout { Field, Shell }
import ./pickers { AmountFields, IngredientPicker }
import ./question_parts { JobIcon, KitchenSummary }

view AskScreen() at "/ask" in Shell {
  live all = await Server.ingredients.list()
  live mine = await Server.kitchen.mine()

  <title>"Ask a question"</title>
  <header>
    <hgroup>
      <h1>"What can I use instead?"</h1>
      <p>"An editor will answer with something that you can make from your own kitchen."</p>
    </hgroup>
  </header>
  <div class="with-aside aside-first">
    <KitchenCard all={@all} mine={@mine}/>
    <form
      class="card ask"
      on.submit={
        // allow(unchecked-edit): This adds a question, and replaces nothing.
        id = await Server.questions.ask(form)
        form.reset()
        router.push("/questions/{id}")
      }
    >
      <SubjectFields all={@all}/>
      <JobChoice/>
      <Field label="What are you making?" name="dish" placeholder="chicken teriyaki"/>
      <div>
        <label>"Anything else that we should know?" <textarea name="details"></textarea></label>
      </div>
      <footer><button class="primary">"Send to the editors"</button></footer>
    </form>
  </div>
}

view SubjectFields(all: List<ListedIngredient>) {
  var is_listed = true
  var chosen = ""
  live measure = if @is_listed { catalog.find(all, @chosen)?.measure } else { none }

  <fieldset>
    <legend>"What does the recipe call for?"</legend>
    <input
      type="hidden"
      name="subject"
      form-value={if @is_listed { "listed" } else { "unlisted" }}
    />
    <div class="subject">
      <div>
        if @is_listed {
          <IngredientPicker
            name="subject.listed"
            label="Ingredient"
            all={all}
            on.choose={@chosen = value}
          />
        } else {
          <input
            name="subject.unlisted"
            aria-label="Ingredient"
            placeholder="Its name in the recipe"
            required
            autofocus
          />
        }
      </div>
      <AmountFields name="amount" number_label="Amount" unit_label="Unit" measure={@measure}/>
    </div>
    <div>
      <button type="button" class="link" on.click={(@is_listed, @chosen) = (not @is_listed, "")}>
        if @is_listed { "It isn't on the list" } else { "Choose from the list" }
      </button>
    </div>
  </fieldset>
}

view JobChoice() {
  <fieldset name="job">
    <legend>"What is it there for?"</legend>
    <div class="jobs">
      for job in Job.all {
        <label>
          <input type="radio" name="job" value={job.name} required/><JobIcon job={job}/>{job.label}
        </label>
      }
    </div>
  </fieldset>
}

view KitchenCard(all: List<ListedIngredient>, mine: Ticks) {
  var is_ticking = false

  <aside class="card stack">
    <h2>"Your kitchen"</h2>
    <KitchenSummary lists={mine} all={all}/>
    <button on.click={@is_ticking = true}>"Tick what you have and avoid"</button>
  </aside>
  if @is_ticking {
    <dialog.Sheet
      side={:right}
      class="ticking"
      aria-label="Your kitchen"
      on.close={@is_ticking = false}
    >
      <div class="stack">
        <div class="row pinned">
          <h2>"Your kitchen"</h2>
          <button class="primary end" on.click={@is_ticking = false}>"Done"</button>
        </div>
        <KitchenEditor all={all} mine={mine}/>
      </div>
    </dialog.Sheet>
  }
}
