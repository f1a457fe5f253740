// The saved substitutions that might answer a question, and why any of them can't.
import icons { Icon }
import ../../share/recipes { Part }
import ../../src/bench { Bench, Obstacle, Suggestion }
import ../../src/drafts { ShownDraft }
import ../../src/ingredients { ListedIngredient }
import ../../src/library
import ./catalog
import ./outline_view { in_short }
import ./question_parts { KitchenSummary }
import ./recipe_form { RecipeDialog }

pub view Suggestions(
  question: Bench,
  ingredient: Text,
  draft: ShownDraft?,
  all: List<ListedIngredient>,
) {
  live wanted = Part { ingredient, job: question.asked.job, amount: question.asked.amount }
  var writing_for: Part? = none

  <div class="card stack">
    <div class="row">
      <h2>"Saved substitutions"</h2>
      <button class="end" on.click={@writing_for = @wanted}>
        <Icon name={icons.pen_line}/>"Write a new one"
      </button>
    </div>
    if question.suggestions.is_empty() {
      <p class="empty">
        "Nobody has replaced {question.name} for {question.asked.job.purpose} yet."
      </p>
    }
    for suggestion in question.suggestions key suggestion.saved.id {
      <SuggestionRow
        question={question}
        suggestion={suggestion}
        draft={draft}
        all={all}
        on.write={@writing_for = value}
      />
    }
    if not question.other_jobs.is_empty() { <OtherJobs question={question}/> }
  </div>
  if @writing_for is some(part) {
    <RecipeDialog
      title="New substitution"
      all={all}
      replaces={part}
      on.save={_ = await Server.library.add(value)}
      on.close={@writing_for = none}
    >
      <details open>
        <summary>"{question.cook}'s kitchen"</summary>
        <KitchenSummary lists={question.lists} all={all}/>
      </details>
    </RecipeDialog>
  }
}

view SuggestionRow(
  question: Bench,
  suggestion: Suggestion,
  draft: ShownDraft?,
  all: List<ListedIngredient>,
  on.write: Part,
) {
  live saved = suggestion.saved
  live is_hopeless = suggestion.obstacles.any(it => it.is_avoided)

  <div class="suggestion">
    <div class="row">
      <div class="two-lines">
        <strong>{catalog.formula(all, @saved.recipe.parts)}</strong>
        <small>
          "For {@saved.recipe.replaces.amount.portion().text()}, from {@saved.author}"
          if @saved.times_sent > 0 { ", sent {@saved.times_sent.with_noun("time", "times")}" }
        </small>
      </div>
      if suggestion.outline is some(shown) {
        if draft?.outline == shown and draft?.outdated is none {
          <span class="badge primary">"In the draft"</span>
        } else {
          <button
            class.primary={draft is none}
            aria-label="Make a draft of {in_short(shown, question.name, question.asked.amount)}"
            on.click={await Server.drafts.make(question.id, @saved.id, [])}
          >
            "Make a draft"
          </button>
        }
      }
    </div>
    if suggestion.outline is some(shown) {
      <p class="verdict success">
        <Icon name={icons.circle_check}/>
        <span>
          "{question.cook} can use {in_short(shown, question.name, question.asked.amount)}."
        </span>
      </p>
    }
    for obstacle in suggestion.obstacles {
      <ObstacleRow
        cook={question.cook}
        obstacle={obstacle}
        is_hopeless={@is_hopeless}
        on.write={on.write(obstacle.part)}
      />
    }
    if not suggestion.would_do.is_empty() {
      <div class="row would-do">
        <span class="muted">
          if suggestion.would_do.size == 1 {
            "This alone would do:"
          } else {
            "Any one of these would do:"
          }
        </span>
        <ul class="chips">
          for i, name in suggestion.would_do key i { <li class="badge">{name}</li> }
        </ul>
      </div>
    }
  </div>
}

view OtherJobs(question: Bench) {
  <div class="other-jobs">
    <h3 class="eyebrow">"If it's there for another job"</h3>
    for other in question.other_jobs {
      <p class={if other.can_be_drafted { "success" } else { "muted" }}>
        "{if other.can_be_drafted { "A" } else { "No" }} draft could be made for {other.job.purpose}."
      </p>
    }
  </div>
}

// There's no point in replacing a missing part if the cook avoids another.
view ObstacleRow(cook: Str, obstacle: Obstacle, is_hopeless: Bool, on.write) {
  if obstacle.is_avoided {
    <p class="verdict danger">
      <Icon name={icons.ban}/><span>"{cook} avoids {obstacle.name}."</span>
    </p>
  } else if not is_hopeless {
    <p class="verdict warning">
      <Icon name={icons.circle_dashed}/>
      <span>"{cook} has no {obstacle.name}, and nothing saved can replace it."</span>
      <button class="link" aria-label="Write one for {obstacle.name}" on.click={on.write()}>
        "Write one"
      </button>
    </p>
  }
}
