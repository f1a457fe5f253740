// A cook's list of their own questions.
import icons { Icon }
import widgets/relative_time { RelativeTime }
import ../../share/ticks { Ticks }
import ../../src/ingredients { ListedIngredient }
import ../../src/kitchen
import ../../src/questions { OwnQuestion }
import ./layout { Shell }
import ./outline_view { in_short }
import ./question_parts { JobIcon, summary }
import ./kitchen_warnings { KitchenWarnings }

view QuestionsScreen() at "/questions" in Shell {
  live mine = await Server.questions.mine()
  live all = await Server.ingredients.list()
  live lists = await Server.kitchen.mine()

  <title>"My questions"</title>
  <header>
    <h1>"My questions"</h1>
    <a class="button primary" href="/ask"><Icon name={icons.plus}/>"Ask a question"</a>
  </header>
  if @mine.is_empty() {
    <div class="empty">
      <Icon name={icons.soup}/>
      <h2>"You haven't asked anything yet."</h2>
      <p>"No mirin in the shops? Tell us what's missing and what you do have."</p>
    </div>
  }
  <div class="questions">
    for question in @mine {
      <QuestionCard question={question} all={@all} lists={@lists}/>
    }
  </div>
}

view QuestionCard(question: OwnQuestion, all: List<ListedIngredient>, lists: Ticks) {
  <a class="card question" href="/questions/{question.id}">
    <div class="titled">
      <JobIcon job={question.asked.job}/>
      <div class="two-lines"><h2>{question.name}</h2><small>{summary(question.asked)}</small></div>
    </div>
    if question.answer?.outline is some(shown) {
      <KitchenWarnings shown={shown} all={all} mine={lists}/>
      <p>{in_short(shown, question.name, question.asked.amount)}</p>
    } else if question.answer is not none {
      <p>"No substitute this time"</p>
    }
    <div class="row">
      if question.answer is some(answer) {
        <span class="status success">"Answered by {answer.editor}"</span>
      } else if question.checks.any(it => it.is_open) {
        <span class="badge primary">"Needs your reply"</span>
      } else {
        <span class="status warning">"With the editors"</span>
      }
      <small class="muted end">
        "Asked " <RelativeTime at={question.asked_at} is_past={true}/>
      </small>
    </div>
  </a>
}
