// One of a cook's own questions, with its answer once that's been approved.
import icons { Icon }
import router
import widgets/dialog
import widgets/relative_time { RelativeTime }
import ../../src/ingredients
import ../../src/kitchen
import ../../src/questions { OwnQuestion }
import ./answer_card { AnswerCard }
import ./check_card { CheckCard, Exchange }
import ./layout { Shell }
import ./question_parts { FirstJob, JobIcon, TypedName, summary }
import ./reply_form { ReplyForm }
import ./kitchen_warnings { KitchenWarnings }
import ./words_warning { Audience }

view QuestionScreen(id: Text) at "/questions/{id}" in Shell {
  live question = await Server.questions.one(id)
  live all = await Server.ingredients.list()
  live mine = await Server.kitchen.mine()
  live audience = Audience(@all, @mine)

  <title>"Instead of {@question.name}"</title>
  <header class="titled">
    <JobIcon job={@question.asked.job}/>
    <hgroup><h1>"Instead of {@question.name}"</h1><p>{summary(@question.asked)}</p></hgroup>
  </header>
  <div class="with-aside">
    <div class="stack">
      if @question.answer is some(answer) {
        if answer.outline is some(shown) {
          <KitchenWarnings shown={shown} all={@all} mine={@mine}/>
        }
        <AnswerCard
          name={@question.name}
          asked={@question.asked.amount}
          answer={answer}
          audience={@audience}
        />
      } else if not @question.checks.any(it => it.is_open) {
        <Waiting/>
      }
      for shown in @question.checks {
        <CheckCard shown={shown} audience={@audience}>
          if shown.is_open {
            <ReplyForm question_id={id} shown={shown} all={@all} mine={@mine}/>
          } else {
            <Exchange shown={shown} all={@all} lists={@mine}/>
          }
        </CheckCard>
      }
    </div>
    <QuestionCard question={@question}/>
  </div>
}

view Waiting() {
  <div class="card empty">
    <Icon name={icons.hourglass}/>
    <h2>"Your question is with the editors"</h2>
    <p>
      "We'll email you when it's answered. Bought something, or run out? Update "
      <a href="/kitchen">"your kitchen"</a>
      ", and the answer will go by your new lists."
    </p>
  </div>
}

view QuestionCard(question: OwnQuestion) {
  <aside class="card stack">
    <h2>"Your question"</h2>
    <TypedName typed={question.typed_name} name={question.name}/>
    <FirstJob first={question.first_job} now={question.asked.job} cook="You"/>
    if not question.asked.details.is_blank() { <p class="typed">{question.asked.details}</p> }
    <p class="muted">"Asked " <RelativeTime at={question.asked_at} is_past={true}/></p>
    if question.answer is none {
      <button on.click={await withdraw(question.id)}>"Withdraw this question"</button>
    } else {
      <button on.click={await ask_again(question.id)}>"Ask again with my current lists"</button>
    }
  </aside>
}

fn withdraw(id: Text) {
  if await dialog.confirm("Withdraw your question?", accept: "Withdraw", is_destructive: true) {
    await Server.questions.withdraw(id)
    router.replace("/questions")
  }
}

fn ask_again(earlier_id: Text) {
  id = await Server.questions.ask_again(earlier_id)
  router.push("/questions/{id}")
}
