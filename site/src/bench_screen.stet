// Where an editor answers one question.
import widgets/relative_time { RelativeTime }
import ../../src/bench { Bench }
import ../../src/checks
import ../../src/drafts
import ../../src/ingredients { ListedIngredient }
import ./answer_card { AnswerCard }
import ./check_card { CheckCard, Exchange }
import ./check_form { CheckForm }
import ./draft_card { DraftCard }
import ./explain_form { ExplainForm }
import ./identify_form { IdentifyForm }
import ./layout { Shell }
import ./question_parts { FirstJob, JobIcon, KitchenSummary, TypedName, summary }
import ./suggestions { Suggestions }
import ./unsent_words { words_key }
import ./words_warning { Audience }

view BenchScreen(id: Text) at "/desk/{id}" in Shell {
  live question = await Server.bench.open(id)
  live draft = await Server.drafts.current(id)
  live all = await Server.ingredients.list()
  live tally = @question.reading.tally
  live audience = Audience(@all, @question.lists, cook: @question.cook)

  <title>"Instead of {@question.name}"</title>
  <header class="titled">
    <JobIcon job={@question.asked.job}/>
    <hgroup><h1>"Instead of {@question.name}"</h1><p>{summary(@question.asked)}</p></hgroup>
  </header>
  <div class="with-aside aside-first">
    <CookCard question={@question} all={@all}/>
    <div class="stack">
      for shown in @question.checks {
        <CheckCard shown={shown} audience={@audience}>
          <Exchange shown={shown} all={@all} lists={@question.lists}/>
          if shown.is_open {
            <div>
              <button on.click={await Server.checks.cancel(id, shown.number)}>
                "Cancel this check"
              </button>
            </div>
          }
        </CheckCard>
      }
      if @question.answer is some(answer) {
        <AnswerCard
          name={@question.name}
          asked={@question.asked.amount}
          answer={answer}
          audience={@audience}
        />
        <div><a class="button" href="/desk">"Back to the desk"</a></div>
      } else {
        // The keys clear whatever was typed for an ingredient or a job that has since changed.
        if @draft is some(draft) {
          <DraftCard
            key={words_key(@question)}
            question={@question}
            draft={draft}
            audience={@audience}
          />
        }
        if @question.asked.subject is :listed(ingredient) {
          <Suggestions question={@question} ingredient={ingredient} draft={@draft} all={@all}/>
        } else {
          <IdentifyForm question={@question} all={@all}/>
        }
        if @question.typed_name is not none {
          <details key={@tally.corrections}>
            <summary>"Wrong ingredient?"</summary>
            <IdentifyForm question={@question} all={@all}/>
          </details>
        }
        if not @question.checks.any(it => it.is_open) {
          <CheckForm
            key="{@tally.corrections} {@tally.replies}"
            question={@question}
            all={@all}
            audience={@audience}
          />
        }
        <ExplainForm key={words_key(@question)} question={@question} audience={@audience}/>
      }
    </div>
  </div>
}

view CookCard(question: Bench, all: List<ListedIngredient>) {
  <aside class="card stack">
    <div class="two-lines">
      <h2>"From {question.cook}"</h2>
      <small>"Asked " <RelativeTime at={question.asked_at} is_past={true}/></small>
    </div>
    <TypedName typed={question.typed_name} name={question.name}/>
    <FirstJob first={question.first_job} now={question.asked.job} cook={question.cook}/>
    if not question.asked.details.is_blank() { <p class="typed">{question.asked.details}</p> }
    <KitchenSummary lists={question.lists} all={all}/>
  </aside>
}
