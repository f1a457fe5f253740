// Draws a draft or an answer, which look the same to the editor and the cook.
import icons { Icon }
import ../../src/outline { Credit, Outline, Step }

// `name` is the ingredient being replaced, and `factor` multiplies every amount. `buttons` goes
// beside each substitution that the app looked up.
pub view OutlineView(name: Str, shown: Outline, factor: F64 = 1.0, buttons: view(Step, Credit)) {
  <h3 class="eyebrow">"For {shown.portion.times(factor).text()} {name}, measure out"</h3>
  <dl class="totals">
    for total in shown.totals {
      <div><dt>{total.name}</dt><dd>{total.portion.times(factor).text()}</dd></div>
    }
  </dl>
  <h3 class="eyebrow">"How it fits together"</h3>
  <ol class="steps">
    <li class="step">
      <div class="row">
        <strong>"{shown.portion.times(factor).text()} {name}"</strong>
        <span class="muted">"is replaced by"</span>
      </div>
      <Note credit={shown.credit}/>
    </li>
    for i, step in shown.steps key i {
      <li class="step level-{step.depth + 1}" aria-level={step.depth + 2}>
        <div class="row">
          <span class="mark" class.swapped={step.swap is not none}>
            <Icon name={if step.swap is none { icons.check } else { icons.repeat_2 }}/>
          </span>
          <strong>"{step.portion.times(factor).text()} {step.name}"</strong>
          <span class="muted">
            "for {step.job.purpose}" if step.swap is not none { ", replaced by" }
          </span>
          if step.swap is some(credit) { <span class="end">buttons(step, credit)</span> }
        </div>
        if step.swap is some(credit) { <Note credit={credit}/> }
      </li>
    }
  </ol>
}

view Note(credit: Credit) {
  <p class="note typed">{credit.note} <small class="muted">" From {credit.author}"</small></p>
}

// Gives a text such as "2 tbsp White wine + 1 tbsp Sugar".
pub fn in_short(shown: Outline) -> Text {
  shown.totals.map(total => "{total.portion.text()} {total.name}").join(" + ")
}
