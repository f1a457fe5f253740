// Draws a draft or an answer, which look the same to the editor and the cook.
import icons { Icon }
import ../../share/amounts { Amount }
import ../../share/steps { Credit, Step }
import ../../src/outline { Outline }
import ./words_warning { Audience }

// `name` is the ingredient being replaced, `asked` is the cook's amount of it, and `factor`
// multiplies every amount. `buttons` goes beside each substitution that the app looked up.
pub view OutlineView(
  name: Str,
  asked: Amount,
  shown: Outline,
  audience: Audience,
  factor: F64 = 1.0,
  buttons: view(Step, Credit),
) {
  live is_as_asked = factor == 1.0 and shown.portion.measure == asked.unit.measure
  live replaced = if @is_as_asked { asked.text() } else { shown.portion.times(factor).text() }

  <div class="stack part">
    <h3 class="eyebrow">"For {@replaced} {name}, measure out"</h3>
    <dl class="totals">
      for total in shown.totals {
        <div><dt>{total.name}</dt><dd>{total.portion.times(factor).text()}</dd></div>
      }
    </dl>
  </div>
  if shown.steps.any(step => step.swap is not none) {
    <div class="stack part">
      <h3 class="eyebrow">"How it fits together"</h3>
      <ol class="steps">
        for i, step in shown.steps key i {
          <StepRow step={step} factor={factor}>
            if step.swap is some(credit) { buttons(step, credit) }
          </StepRow>
        }
      </ol>
    </div>
  }
  <Method name={name} shown={shown} audience={audience}/>
}

view StepRow(step: Step, factor: F64, children: view()) {
  <li
    class="step level-{step.depth}"
    class.swapped={step.swap is not none}
    aria-level={step.depth + 1}
  >
    <span class="mark">
      <Icon name={if step.swap is none { icons.check } else { icons.repeat_2 }}/>
    </span>
    <span class="words">
      if step.swap is not none { "In place of " }
      <strong>"{step.portion.times(factor).text()} {step.name}"</strong>
      ", for {step.job.purpose}"
    </span>
    children()
  </li>
}

// The deepest swaps come first, since the others are made from them.
view Method(name: Str, shown: Outline, audience: Audience) {
  <div class="stack part">
    <h3 class="eyebrow">"Method"</h3>
    <ol class="method">
      for i in List.filled_by(shown.steps.size, at => at).sorted_by(at => -shown.steps[at].depth) {
        step = shown.steps[i]
        if step.swap is some(credit) {
          parts = parts_at(step.depth + 1, shown.steps[i + 1..])
          <Instruction name={step.name} parts={parts} credit={credit} audience={audience}/>
        }
      }
      <Instruction
        name={name}
        parts={parts_at(0, shown.steps)}
        credit={shown.credit}
        audience={audience}
      />
    </ol>
  </div>
}

// Names the parts of the substitution that `steps` begins with, as in "Dashi, Soy sauce and Mirin".
fn parts_at(depth: Int, steps: [Step]) -> Text {
  end = steps.find_where(step => step.depth < depth) else steps.size
  names = steps[..end].filter(step => step.depth == depth).map(step => step.name)
  [.., _, last] = names else return names.join("")
  "{names[..names.size - 1].join(", ")} and {last}"
}

view Instruction(name: Str, parts: Str, credit: Credit, audience: Audience) {
  <li class="typed">
    <strong>"Replace the {name} with {parts}."</strong>
    " {credit.note} "
    if not audience.avoided_in([credit.note]).is_empty() {
      <span class="badge danger">"Mentions something to avoid"</span> " "
    }
    <small class="muted">"— {credit.author}"</small>
  </li>
}

// Gives a text such as "2 tbsp White wine + 1 tbsp Sugar". If that couldn't be scaled to the amount
// that was asked, it adds how much of `name` it's for.
pub fn in_short(shown: Outline, name: Str, asked: Amount) -> Text {
  totals = shown.totals.map(total => "{total.portion.text()} {total.name}").join(" + ")
  if shown.portion.measure == asked.unit.measure { return totals }
  "{totals} for {shown.portion.text()} {name}"
}
