// One of a cook's own questions.
import icons { Icon }
import router
import widgets/dialog
import widgets/relative_time { RelativeTime }
import ../../src/questions { OwnQuestion }
import ./layout { Shell }
import ./question_parts { JobIcon, summary }

view QuestionScreen(id: Text) at "/questions/{id}" in Shell {
  live question = await Server.questions.one(id)

  <title>"Instead of {@question.name}"</title>
  <header class="titled">
    <JobIcon job={@question.asked.job}/>
    <hgroup><h1>"Instead of {@question.name}"</h1><p>{summary(@question.asked)}</p></hgroup>
  </header>
  <div class="with-aside">
    <Waiting/>
    <QuestionCard question={@question}/>
  </div>
}

view Waiting() {
  <div class="card empty">
    <Icon name={icons.hourglass}/>
    <h2>"Your question is with the editors"</h2>
    <p>
      "Bought something, or run out? Update "
      <a href="/kitchen">"your kitchen"</a>
      ", and the answer will go by your new lists."
    </p>
  </div>
}

view QuestionCard(question: OwnQuestion) {
  <aside class="card stack">
    <h2>"Your question"</h2>
    if not question.asked.details.is_blank() { <p class="typed">{question.asked.details}</p> }
    <p class="muted">"Asked " <RelativeTime at={question.asked_at} is_past={true}/></p>
    <button
      on.click={
        if await dialog.confirm(
          "Withdraw your question?",
          accept: "Withdraw",
          is_destructive: true,
        ) {
          await Server.questions.withdraw(question.id)
          router.replace("/questions")
        }
      }
    >
      "Withdraw this question"
    </button>
  </aside>
}
