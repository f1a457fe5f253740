// Where an editor answers one question.
import calls { CallError }
import drafts as unsent
import editing { Draft }
import widgets/relative_time { RelativeTime }
import widgets/toasts
import ../../src/answers
import ../../src/bench { Bench }
import ../../src/checks
import ../../src/drafts
import ../../src/ingredients { ListedIngredient }
import ./answer_card { AnswerCard }
import ./answer_words { Words, WordsField, begun_after }
import ./check_card { CheckCard, Exchange }
import ./check_form { CheckForm }
import ./draft_card { DraftCard }
import ./identify_form { IdentifyForm }
import ./layout { Shell }
import ./question_parts { FirstJob, JobIcon, KitchenSummary, TypedName, summary }
import ./suggestions { Suggestions }
import ./wording { Audience, WordsWarning }

view BenchScreen(id: Text) at "/desk/{id}" in Shell {
  live question = await Server.bench.open(id)
  live draft = await Server.drafts.current(id)
  live all = await Server.ingredients.list()
  live corrections = @question.reading.tally.corrections
  live job_changes = @question.checks.count(it => it.reply?.job == :yes)
  live subject = "{@corrections} {@job_changes}"
  live audience = Audience(@all, @question.lists, cook: @question.cook)

  <title>"Instead of {@question.name}"</title>
  <header class="titled">
    <JobIcon job={@question.asked.job}/>
    <hgroup><h1>"Instead of {@question.name}"</h1><p>{summary(@question.asked)}</p></hgroup>
  </header>
  <div class="with-aside aside-first">
    <CookCard question={@question} all={@all}/>
    <div class="stack">
      for shown in @question.checks {
        <CheckCard shown={shown} audience={@audience}>
          <Exchange shown={shown} all={@all} lists={@question.lists}/>
          if shown.is_open {
            <div>
              <button on.click={await Server.checks.cancel(id, shown.number)}>
                "Cancel this check"
              </button>
            </div>
          }
        </CheckCard>
      }
      if @question.answer is some(answer) {
        <AnswerCard
          name={@question.name}
          asked={@question.asked.amount}
          answer={answer}
          audience={@audience}
        />
        <div><a class="button" href="/desk">"Back to the desk"</a></div>
      } else {
        // The keys clear whatever was typed for an ingredient or a job that has since changed.
        if @draft is some(draft) {
          <DraftCard
            key={@subject}
            question={@question}
            subject={@subject}
            draft={draft}
            audience={@audience}
          />
        }
        if @question.asked.subject is :listed(ingredient) {
          <Suggestions question={@question} ingredient={ingredient} draft={@draft} all={@all}/>
        } else {
          <IdentifyForm question={@question} all={@all}/>
        }
        if @question.typed_name is not none {
          <details key={@corrections}>
            <summary>"Wrong ingredient?"</summary>
            <IdentifyForm question={@question} all={@all}/>
          </details>
        }
        if not @question.checks.any(it => it.is_open) {
          <CheckForm
            key="{@corrections} {@question.reading.tally.replies}"
            question={@question}
            all={@all}
            audience={@audience}
          />
        }
        <ExplainForm key={@subject} question={@question} subject={@subject} audience={@audience}/>
      }
    </div>
  </div>
}

view CookCard(question: Bench, all: List<ListedIngredient>) {
  <aside class="card stack">
    <div class="two-lines">
      <h2>"From {question.cook}"</h2>
      <small>"Asked " <RelativeTime at={question.asked_at} is_past={true}/></small>
    </div>
    <TypedName typed={question.typed_name} name={question.name}/>
    <FirstJob first={question.first_job} now={question.asked.job} cook={question.cook}/>
    if not question.asked.details.is_blank() { <p class="typed">{question.asked.details}</p> }
    <KitchenSummary lists={question.lists} all={all}/>
  </aside>
}

view ExplainForm(question: Bench, subject: Str, audience: Audience) {
  live decision = calls.deciding_on(question.reading)
  var words = Draft<Words>.blank()

  fn send(typed: Words) {
    await Server.answers.explain(
      @decision.seen,
      typed.text,
      replies_known: typed.replies_known(),
    ) catch refusal {
      fail CallError { ..refusal, field: refusal.field.map(_ => "text") }  // as Words calls it
    }
  }

  <details>
    <summary>"Nothing will work?"</summary>
    <form
      edits={edit @words}
      key={subject}
      on.submit={
        await send(form) catch refusal {
          replies_known = await begun_after(refusal, question.id, @words.begun_at.value())
          @words.begun_at.set(replies_known)
          fail refusal
        }

        form.reset()
        toasts.show("Your answer has been sent.", kind: :success)
      }
    >
      <WordsField
        words={edit @words}
        label="Tell {question.cook} why"
        replies={question.reading.tally.replies}
        required
      />
      <unsent.Autosave name="reason {subject}"/>
      <WordsWarning audience={audience} message={@words.text.text()}/>
      <div><button>"Send without a substitution"</button></div>
    </form>
  </details>
}
