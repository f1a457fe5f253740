// An answer that has been sent.
import icons { Icon }
import widgets/relative_time { RelativeTime }
import ../../share/amounts { Amount }
import ../../share/mentions { notes_of }
import ../../src/answers { ShownAnswer }
import ./outline_view { OutlineView }
import ./words_warning { Audience, WordsWarning }

table Batch | label: Str | factor: F64 {
  half      | "½×"       | 0.5
  single    | "1×"       | 1.0
  double    | "2×"       | 2.0
  triple    | "3×"       | 3.0
}

pub view AnswerCard(name: Str, asked: Amount, answer: ShownAnswer, audience: Audience) {
  var batch = Batch.single

  <article class="card stack answer">
    <div class="titled">
      <span class="stamp">
        <Icon name={if answer.outline is none { icons.pen_line } else { icons.check }}/>
      </span>
      <div class="two-lines">
        <h2>
          if answer.outline is none { "No substitute this time" } else { "Use this instead" }
        </h2>
        <small>
          "Checked by {answer.editor}, " <RelativeTime at={answer.sent_at} is_past={true}/>
        </small>
      </div>
    </div>
    if not answer.message.is_blank() { <p class="greeting typed">{answer.message}</p> }
    <WordsWarning
      audience={audience}
      message={answer.message}
      notes={answer.outline.map(it => notes_of(it.credit, it.steps)) else []}
    />
    if answer.outline is some(shown) {
      <OutlineView
        name={name}
        asked={asked}
        shown={shown}
        audience={audience}
        factor={@batch.factor}
      />
      <div class="row batches">
        <span class="muted">"Making more or less?"</span>
        <div class="segmented end" role="group" aria-label="Batch size">
          for choice in Batch.all {
            <button aria-pressed={@batch == choice} on.click={@batch = choice}>
              {choice.label}
            </button>
          }
        </div>
      </div>
    }
  </article>
}
